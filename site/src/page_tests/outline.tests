// The outline is smoothed, but has to show whatever decides where vessels can go.
import shading { Vec2, vec2 }
import test_tabs { BrowserTab, css }
import ../brush { Brush, Paint, Stroke }
import ../mosaic
import ../rules/sheet
import ../testing/audit
import ../testing/viewer { look, open_page, pixel, stroke }

with test_tabs

// Whether there's ink within two cells above or below a place. Tissue and paper are much lighter.
fn is_inked_near(tab: BrowserTab, place: Vec2) -> Bool {
  (x, y) = pixel(place)
  any down in -6..=6 { tab.color_at(css("canvas"), x, y + F64(down)).r < 180 }
}

test "a sliver that the eraser leaves can be seen" {
  set_time_limit(3m)
  tab = open_page()
  tab.click("Blank sheet")
  stroke(tab, "Tissue", vec2(60, 60), vec2(100, 60))
  stroke(tab, "Erase", vec2(30, 46), vec2(130, 46))
  stroke(tab, "Erase", vec2(30, 75), vec2(130, 75))
  look(tab)
  expect is_inked_near(tab, vec2(80.5, 60.5)) and not is_inked_near(tab, vec2(80.5, 65.5))
}

// Two strokes close in on each other, so what's left between them narrows until it breaks up.
test "tissue and the gaps in it are outlined, however thin they get" {
  set_time_limit(10m)
  paint = each(Paint.tissue, :eraser)
  var strokes: List<(Paint, F32, F32)> = [(paint, 45, 48), (paint, 76, 76)]
  if paint == :eraser { strokes.insert(0, (:tissue, 60, 60)) }

  tab = open_page()
  tab.click("Blank sheet")
  var twin = audit.discs([])
  for (used, left, right) in strokes {
    (from, to) = (vec2(40, left), vec2(240, right))
    stroke(tab, if used == :tissue { "Tissue" } else { "Erase" }, from, to)
    var mark = Stroke.start(edit twin, Brush { paint: used, radius: 14 }, from)
    mark.extend(edit twin, to)
  }

  look(tab)
  var seen = 0
  for column in 50..240 by 7 {
    between = List.filled_by(10, k => sheet.CellId((56 + k) * sheet.columns + column))
    id = between.first_where(id => (twin.cells[id].hunger > 0) == (paint == :eraser)) else continue
    expect is_inked_near(tab, mosaic.square_center(id))
    seen += 1
  }

  expect seen > 20
}
