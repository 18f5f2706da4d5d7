// Writes an organ as a drawing that an illustrator can go on working with, at its real size.
import markup
import shading { Vec2 }
import ./contour
import ./mosaic
import ./naming/callouts { Callout, Job }
import ./naming/footprints { Rect }
import ./naming/lettering
import ./rules/atlas { Atlas }
import ./rules/caliber
import ./rules/labels { Label, Labels, Number }
import ./rules/organ { Cell, Organ, max_hunger }
import ./rules/sheet
import ./tints

// `width_of` measures a name in ems.
pub fn of(organ: Organ, labels: Labels, width_of: fn(Str) -> F32) -> Text {
  atlas = Atlas.of(organ, labels)
  names = Job(organ, labels.all, width_of).arrange_with_margins()
  tissue = "<path d=\"{shape(organ, cell => cell.hunger > 0)}\"/>\n"
  [
    "<svg {namespaces} {extent(names)}>\n",
    layer("tissue", `fill="#f8cfbf"`, tissue),
    layer("hunger", `stroke="none"`, hunger(organ)),
    layer(
      "territories",
      `fill-opacity="0.8" stroke="#38261f" stroke-width="12"`,
      territories(organ, labels, atlas),
    ),
    layer(
      "arteries",
      `fill="none" stroke="#b5121b" stroke-linecap="round" stroke-linejoin="round"`,
      arteries(organ, labels, atlas),
    ),
    layer(
      "labels",
      "fill=\"{ink}\" font-family=\"{lettering.family}\" text-anchor=\"middle\" text-rendering=\"geometricPrecision\"",
      names.map(callout).join(""),
    ),
    "</svg>",
  ].join("")
}

const namespaces =
  `xmlns="http://www.w3.org/2000/svg" xmlns:inkscape="http://www.inkscape.org/namespaces/inkscape"`

const ink = "#24130f"

// The sheet, and as many more whole millimeters as the names need.
fn extent(names: [Callout]) -> Text {
  var page = Rect { low: Vec2.zero(), high: mosaic.size }
  for name in names { page = page.joined(name.box.grown(2)) }
  cells_per_mm = F32(sheet.units_per_mm / sheet.cell_size)
  low = (page.low / cells_per_mm).map(shading.floor)
  size = (page.high / cells_per_mm).map(mm => mm.ceil()) - low
  view = [low.x, low.y, size.x, size.y].map(mm => whole(mm * F32(sheet.units_per_mm))).join(" ")
  "width=\"{whole(size.x)}mm\" height=\"{whole(size.y)}mm\" viewBox=\"{view}\""
}

fn whole(number: F32) -> Text { F64(number).to_fixed(0) }

fn units(cells: F32) -> Text { F64(cells * F32(sheet.cell_size)).to_fixed(1) }

// Illustrator names a group by its id, and Inkscape needs to be told that it's a layer.
fn layer(name: Str, style: Str, contents: Str) -> Text {
  "<g id=\"{name}\" inkscape:groupmode=\"layer\" inkscape:label=\"{name}\" {style}>\n{contents}</g>\n"
}

fn shape(organ: Organ, has: fn(Cell) -> Bool) -> Text { contour.path(organ.cells.map(has)) }

fn escaped(name: Str) -> Text {
  text: Html = "{name}"
  text.xml()
}

fn hunger(organ: Organ) -> Text {
  var paths = ""
  for level in 2..=max_hunger {
    outline = shape(organ, cell => cell.hunger == level)
    if outline.is_empty() { continue }
    color = if level == max_hunger { "#f9b46a" } else { "#fac398" }
    paths.add("<path id=\"hunger-{level}\" fill=\"{color}\" d=\"{outline}\"/>\n")
  }

  paths
}

fn territories(organ: Organ, labels: Labels, atlas: Atlas) -> Text {
  labels.all
    .map(label => {
      outline = shape(organ, cell => atlas.owner_of(cell) == label.number)
      "<path id=\"territory-{label.number}\" fill=\"{tints.of(label.number)}\" d=\"{outline}\">{title(label)}</path>\n"
    })
    .join("")
}

fn title(label: Label) -> Text { "<title>{escaped(label.name)}</title>" }

fn arteries(organ: Organ, labels: Labels, atlas: Atlas) -> Text {
  var groups = "<g id=\"arteries-unlabeled\">\n{vessels(organ, atlas, none)}</g>\n"
  for label in labels.all {
    groups.add(
      "<g id=\"arteries-{label.number}\">{title(label)}\n{vessels(organ, atlas, label.number)}</g>\n"
    )
  }

  groups
}

// Each stretch of vessel that has one width and this owner is a path.
fn vessels(organ: Organ, atlas: Atlas, owner: Number?) -> Text {
  segments = organ.network.segments
  var paths = "", points = ""
  for id, segment in segments {
    if atlas.owners[id] != owner { continue }
    if points.is_empty() { points = "M{segment.line.from.x} {segment.line.from.y}" }
    points.add("L{segment.line.to.x} {segment.line.to.y}")
    goes_on = segments.get(id + 1)?.parent == id and organ.flows[id + 1] == organ.flows[id]
    if goes_on and atlas.owners[id + 1] == owner { continue }
    width = 2.0 * caliber.radius(organ.flows[id])
    paths.add("<path stroke-width=\"{width.to_fixed(1)}\" d=\"{points}\"/>\n")
    points.clear()
  }

  paths
}

fn callout(name: Callout) -> Text {
  (from, to, baseline) = (name.leader.from, name.leader.to, name.baseline())
  (corner, side) = (name.mark().low, units(name.mark().size().x))
  """
    <g id="label-{name.label.number}">
    <line x1="{units(from.x)}" y1="{units(from.y)}" x2="{units(to.x)}" y2="{units(to.y)}" stroke="{ink}" stroke-width="18"/>
    <circle cx="{units(from.x)}" cy="{units(from.y)}" r="40"/>
    <text x="{units(baseline.x)}" y="{units(baseline.y)}" font-size="{units(name.em)}" xml:space="preserve">{escaped(name.label.name)}</text>
    <rect x="{units(corner.x)}" y="{units(corner.y)}" width="{side}" height="{side}" fill="{tints.of(name.label.number)}" stroke="{ink}" stroke-width="12"/>
    </g>

    """
}
