// Writes an organ as a drawing that an illustrator can go on working with, at its real size.
import ./rules/caliber
import ./rules/organ { Organ }
import ./rules/sheet

pub fn of(organ: Organ) -> Text {
  (across, down) = (sheet.width / sheet.units_per_mm, sheet.height / sheet.units_per_mm)
  """
    <svg xmlns="http://www.w3.org/2000/svg" width="{across}mm" height="{down}mm" viewBox="0 0 {sheet.width} {sheet.height}">
    <path id="tissue" fill="#f8cfbf" transform="scale({sheet.cell_size})" d="{tissue(organ)}"/>
    <g id="arteries" fill="none" stroke="#b5121b" stroke-linecap="round" stroke-linejoin="round">
    {arteries(organ)}</g>
    </svg>
    """
}

// Each run of cells along a row is a rectangle.
fn tissue(organ: Organ) -> Text {
  var path = ""
  for row in 0..sheet.rows {
    var run = 0
    for column in 0..=sheet.columns {
      if sheet.cell_at(column, row) is some(id) and organ.cells[id].hunger > 0 {
        run += 1
      } else if run > 0 {
        path.add("M{column} {row}v1h-{run}v-1z")
        run = 0
      }
    }
  }

  path
}

// Each stretch of vessel that has one width is a path.
fn arteries(organ: Organ) -> Text {
  segments = organ.network.segments
  var paths = "", points = ""
  for id, segment in segments {
    if points.is_empty() { points = "M{segment.line.from.x} {segment.line.from.y}" }
    points.add("L{segment.line.to.x} {segment.line.to.y}")
    if segments.get(id + 1)?.parent == id and organ.flows[id + 1] == organ.flows[id] { continue }
    width = 2.0 * caliber.radius(organ.flows[id])
    paths.add("<path stroke-width=\"{width.to_fixed(1)}\" d=\"{points}\"/>\n")
    points.clear()
  }

  paths
}
