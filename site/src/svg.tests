import shading { vec2 }
import ./specimens { Specimen }
import ./testing/audit
import ./testing/geometry { covered_by, do_cross }
import ./testing/pair
import ./testing/routes { route }
import ./testing/sample_labels { guess_width, scattered }
import ./testing/worlds
import ./world { World }

// The lines between a group's tags.
fn group(drawing: Str, id: Str) -> List<Text> {
  lines = drawing.lines()
  start = lines.find_where(line => line.starts_with("<g id=\"{id}\"")) else panic("there's no {id}")
  var depth = 1, found = List<Text>()
  for line in lines[start + 1..] {
    if line.starts_with("<g ") { depth += 1 }
    if line == "</g>" { depth -= 1 }
    if depth == 0 { break }
    found.push(line)
  }

  found
}

fn attribute(line: Str, name: Str) -> Text {
  rest = line.cut_text(" {name}=\"").1 else panic("there's no {name}")
  rest.cut('"').0
}

fn number(line: Str, name: Str) -> F64 {
  attribute(line, name).replace("mm", "").to_float() else panic("{name} isn't a number")
}

fn shapes_in(drawing: Str, id: Str) -> List<List<Bool>> {
  group(drawing, id).map(line => covered_by(attribute(line, "d")))
}

fn sample() -> Organ {
  var organ = Organ(List.filled_by(sheet.cell_count, id => if 282 <= id < 296 { 1 } else { 0 }))
  expect organ.add_inlet(route(none, [(0, 0), (100, 0), (200, 50), (300, 50)]))
  for id in 288..296 {
    expect organ.feed(id, if id == 295 { 2 } else { 1 })
  }

  organ
}

test "the drawing has five layers, the tissue, and each stretch of vessel at its own width" {
  drawing = of(sample(), Labels(), guess_width)
  expect drawing.lines()[0].ends_with(`width="144mm" height="112mm" viewBox="0 0 18432 14336">`)
  expect drawing.lines()
      .filter(line => line.contains(`groupmode="layer"`))
      .map(line => attribute(line, "id"))
    == ["tissue", "hunger", "territories", "arteries", "labels"]
  expect shapes_in(drawing, "tissue") == [List.filled_by(sheet.cell_count, id => 282 <= id < 296)]
  expect ["hunger", "territories", "labels"].all(id => group(drawing, id).is_empty())
  expect group(drawing, "arteries") == [
    `<g id="arteries-unlabeled">`,
    `<path stroke-width="20.0" d="M0 0L100 0L200 50"/>`,
    `<path stroke-width="10.0" d="M200 50L300 50"/>`,
    `</g>`,
  ]
}

test "a stretch is split at a label, and a name can't break the file" {
  var labels = Labels()
  expect labels.add(1)
  labels.rename(1, "]]><b> & \"pôle\"\u{1}\u{ffff}")
  drawing = of(sample(), labels, guess_width)
  name = "]]&gt;&lt;b&gt; &amp; &quot;pôle&quot;\u{fffd}\u{fffd}"
  expect group(drawing, "arteries") == [
    `<g id="arteries-unlabeled">`,
    `<path stroke-width="20.0" d="M0 0L100 0"/>`,
    `</g>`,
    "<g id=\"arteries-1\"><title>{name}</title>",
    `<path stroke-width="20.0" d="M100 0L200 50"/>`,
    `<path stroke-width="10.0" d="M200 50L300 50"/>`,
    `</g>`,
  ]
  expect group(drawing, "territories")[0].ends_with("><title>{name}</title></path>")
  expect group(drawing, "label-1")[2].ends_with(">{name}</text>")
}

// Each segment in a group, with its width.
fn segments_in(drawing: Str, id: Str) -> List<Text> {
  group(drawing, id).flat_map(line => {
    points = attribute(line, "d")[1..].split('L').list()
    List.filled_by(
      points.size - 1,
      k => "{points[k]} {points[k + 1]} {attribute(line, "stroke-width")}",
    )
  })
}

fn expect_true_to(organ: Organ, labels: Labels) {
  drawing = of(organ, labels, guess_width)
  is_tissue = shapes_in(drawing, "tissue") == [organ.cells.map(cell => cell.hunger > 0)]
  is_hunger = shapes_in(drawing, "hunger")
    == [2, 4]
      .map(level => organ.cells.map(cell => cell.hunger == level))
      .filter(cells => cells.has(true))
  owners = organ.cells.map(cell => audit.last_label(organ, labels, cell.tip))
  is_territories = shapes_in(drawing, "territories")
    == labels.all.map(label => owners.map(owner => owner == label.number))
  expect is_tissue and is_hunger and is_territories
  expect group(drawing, "territories").map(line => attribute(line, "fill"))
    == labels.all.map(label => "{tints.of(label.number)}")

  var expected = Map<Text, List<Text>>()
  for id, segment in organ.network.segments {
    (from, to, width) = (segment.line.from, segment.line.to, 2.0 * caliber.radius(organ.flows[id]))
    owner = audit.last_label(organ, labels, id).map(number => "{number}") else "unlabeled"
    expected.get_or_insert(owner, []).push("{from.x} {from.y} {to.x} {to.y} {width.to_fixed(1)}")
  }

  for owner in labels.all.map(label => "{label.number}") + ["unlabeled"] {
    expect segments_in(drawing, "arteries-{owner}") == (expected.get(owner) else [])
  }
}

test "each cell and vessel of the pair is drawn once, under the last label that its blood passed" {
  set_time_limit(3m)
  world = pair.nested()
  expect_true_to(world.organ(), world.labels)
}

test "so is each of a kidney's, half grown or finished, and its hunger is drawn cell for cell" {
  set_time_limit(5m)
  var world = World.opening()
  if each(false, true) { worlds.finish(edit world) }
  expect_true_to(world.organ(), scattered(world.organ(), vec2(144, 100), 200, 9, 1))
}

test "twelve long names and their marks keep clear, in a margin that keeps the scale" {
  set_time_limit(5m)
  var organ = if each(false, true) {
    Specimen.kidney.draft(1).organ
  } else {
    audit.discs([(vec2(144, 112), 200, 1)])
  }

  if organ.flows.is_empty() { expect audit.open_inlet(edit organ, vec2(144, 112)) }
  audit.grow_fully(edit organ)
  drawing = of(organ, scattered(organ, vec2(144, 20), 90, 40, 1), guess_width)
  root = drawing.lines()[0]
  [left, top, across, down] = attribute(root, "viewBox")
      .words()
      .list()
      .map(word => word.to_float() else 0.0)
    else panic("no view")
  expect (across, down) == (number(root, "width") * 128.0, number(root, "height") * 128.0)
  expect left <= 0.0 and top <= 0.0 and left + across >= 18432.0 and top + down >= 14336.0

  var boxes = List<(F64, F64)>(), leaders = List<(F64, F64, F64, F64)>()
  for k in 1..=12 {
    [line, _, text, mark] = group(drawing, "label-{k}") else panic("no name")
    (x, y, em) = (number(text, "x"), number(text, "y"), number(text, "font-size"))
    leader = (number(line, "x1"), number(line, "y1"), number(line, "x2"), number(line, "y2"))
    half = F64(guess_width("n".repeat(40))) * em / 2.0
    expect em == 320.0
      and left < x - half
      and x + half < left + across
      and top < y - em
      and y + em / 4.0 < top + down
    (start, side) = (number(mark, "x"), number(mark, "width"))
    expect attribute(mark, "fill") == "{tints.of(k)}" and number(mark, "height") == side > em / 2.0
    expect left < start and x - half - em / 2.0 < start + side < x - half
    expect y - em < number(mark, "y") < y + em / 4.0 - side
    expect boxes.all(
      other => (other.0 - x).abs() > x + half - start or (other.1 - y).abs() > 1.2 * em
    )
    expect leaders.all(other => not do_cross(leader, other))
    for end in [start, x - half, x, x + half] {
      expect mosaic.cells_near(vec2(F32(end), F32(y)) / 64, 1)
        .all(id => organ.cells[id].hunger == 0)
    }

    boxes.push((x, y))
    leaders.push(leader)
  }
}
