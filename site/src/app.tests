// The main job, from a blank sheet to a saved drawing. page_tests/ has the rest of the page.
import shading { vec2 }
import test_tabs { wait }
import ./rules/labels { Labels }
import ./specimens { Specimen }
import ./svg
import ./testing/disc
import ./testing/pair
import ./testing/viewer {
  caption, count_near, dab, drawing, figures, listed, look, open_page, paint_at, stroke, tap,
}

with test_tabs

// This is the example in README.md.
test "a disc with a hungry middle is fed, labeled and saved" {
  set_time_limit(5m)
  tab = open_page()
  disc.make_disc(tab)
  dab(tab, "Fourfold", 14, pair.left_disc)
  _ = disc.feed(tab)
  expect figures(tab) == ["100%", "518", "50.6 mL/min", "66.5 µL"]

  tab.click("Label")
  tap(tab, vec2(34, 112))
  tab.type("Name of label 1", "Hilar")
  tab.press("enter")
  expect listed(tab) == ["Hilar, 50.56 mL/min, 100.0%"]
  saved = drawing(tab)
  expect saved.contains(">Hilar</text>")
  expect saved.contains(`id="hunger-4"`) and not saved.contains(`id="hunger-2"`)
}

test "a person is led from a blank sheet to a fed organ, and can change its inlets" {
  set_time_limit(3m)
  tab = open_page()
  tab.click("Blank sheet")
  wait(300ms)
  expect caption(tab) == "Paint the shape of an organ with the Tissue brush."
  stroke(tab, "Tissue", vec2(60, 60), vec2(100, 60))
  stroke(tab, "Tissue", vec2(200, 160), vec2(201, 160))
  wait(300ms)
  expect caption(tab) == "Now choose the Inlet tool, and press where the blood should come in."

  tab.click("Inlet")
  tap(tab, vec2(250, 30))
  wait(300ms)
  expect tab.is_visible("An inlet has to be on the sheet, and near some tissue.")
  tap(tab, vec2(30, 60))
  wait(8s)
  look(tab)
  expect paint_at(tab, vec2(30, 60)) == :hollow and count_near(tab, vec2(40, 60), :artery) > 4
  expect count_near(tab, vec2(80, 52), :blush) > 8 and paint_at(tab, vec2(200, 160)) == :starved
  expect caption(tab).starts_with("No vessel can reach the pale tissue.")

  tap(tab, vec2(130, 60))
  wait(300ms)
  tab.click("Regrow with this inlet")
  tap(tab, vec2(30, 60))
  wait(300ms)
  tab.click("Regrow without it")
  wait(1s)
  look(tab)
  expect paint_at(tab, vec2(30, 60)) == :paper and paint_at(tab, vec2(130, 60)) == :hollow
}

test "the organ can be saved as a drawing" {
  set_time_limit(3m)
  tab = open_page()
  tab.click("Pause")
  tab.click("Hand")
  tab.click("Save as SVG")
  wait(300ms)
  expect tab.downloads().map(file => (file.name, file.text()))
    == [("arteries.svg", svg.of(Specimen.hand.draft(2).organ, Labels(), _ => 0))]
}
