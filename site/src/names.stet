// The labels' names, marks and leaders, which lie over the picture.
import ./naming/callouts { Callout }
import ./naming/lettering
import ./studio
import ./tints

pub view Names() {
  // The list of labels says all of this to a screen reader.
  <svg class="names" aria-hidden="true" font-family={lettering.family}>
    for callout in studio.callouts key callout.label.number { <Name callout={callout}/> }
  </svg>
}

// Both ends of a leader move with the sheet, but zooming doesn't enlarge the letters or the mark.
view Name(callout: Callout) {
  lens = studio.lens
  (from, to) = (lens.pixel_of(callout.leader.from), lens.pixel_of(callout.leader.to))
  scale = 1 / lens.widest_pixel()
  baseline = to + (callout.baseline() - callout.leader.to) * scale
  corner = to + (callout.mark().low - callout.leader.to) * scale
  size = callout.mark().size() * scale

  <g>
    <line x1={from.x} y1={from.y} x2={to.x} y2={to.y}/>
    <circle cx={from.x} cy={from.y} r="2.5"/>
    <text x={baseline.x} y={baseline.y} font-size={callout.em * scale}>{callout.label.name}</text>
    <rect
      x={corner.x}
      y={corner.y}
      width={size.x}
      height={size.y}
      fill={tints.of(callout.label.number)}
    />
  </g>
}
