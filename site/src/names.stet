// The labels' names, marks and leaders, which lie over the picture.
import worker
import ./naming/callouts { Callout, Job, whole_sheet }
import ./naming/lettering
import ./tints
import ./viewport
import ./world { World }

var placed: List<Callout> = []

// Her count of changes and the scale of the whole sheet, when the names were last placed.
var placed_for: (Int, F32)? = none

// Growth never moves a name, so only a change of hers or of the window calls for this.
pub fn follow(world: World) {
  now = (world.edition.changes, viewport.lens.widest_pixel())
  if replace(edit @placed_for, now) == now { return }

  // A name mustn't outlast its label while the others are being placed.
  labels = world.labels.all
  @placed.retain(shown => labels.any(label => label.vessel == shown.label.vessel))
  if labels.is_empty() { return place_names.stop() }
  place_names(Job(world.settled().organ, labels, name => lettering.width_of(name)))
}

// Letters are at least this many pixels high, if they'll fit.
const least_pixels: F32 = 11

action place_names(job: Job) {
  restart if running

  // A window that's being dragged would otherwise start a worker at every frame.
  await sleep(50ms)

  // Doing this here would cost several frames.
  least_em = least_pixels * viewport.lens.widest_pixel()
  @placed = await worker.run(() => job.arrange(whole_sheet, least_em))
    else job.arrange(whole_sheet, least_em)
}

pub view Names() {
  // The list of labels says all of this to a screen reader.
  <svg class="names" aria-hidden="true" font-family={lettering.family}>
    for callout in @placed key callout.label.number { <Name callout={callout}/> }
  </svg>
}

// Both ends of a leader move with the sheet, but zooming doesn't enlarge the letters or the mark.
view Name(callout: Callout) {
  lens = viewport.lens
  (from, to) = (lens.pixel_of(callout.leader.from), lens.pixel_of(callout.leader.to))
  scale = 1 / lens.widest_pixel()
  baseline = to + (callout.baseline() - callout.leader.to) * scale
  corner = to + (callout.mark().low - callout.leader.to) * scale
  size = callout.mark().size() * scale

  <g>
    <line x1={from.x} y1={from.y} x2={to.x} y2={to.y}/>
    <circle cx={from.x} cy={from.y} r="2.5"/>
    <text x={baseline.x} y={baseline.y} font-size={callout.em * scale}>{callout.label.name}</text>
    <rect
      x={corner.x}
      y={corner.y}
      width={size.x}
      height={size.y}
      fill={tints.of(callout.label.number)}
    />
  </g>
}
