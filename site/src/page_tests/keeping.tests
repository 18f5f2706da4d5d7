// What the browser keeps, and brings back after a reload.
import shading { Vec2, vec2 }
import test_tabs { BrowserTab, wait }
import ../archive { Record }
import ../report
import ../rules/network
import ../rules/sheet
import ../testing/viewer {
  branches, caption, chosen, count_near, drawing, figures, finish, kept_world, listed, look,
  open_page, paint_at, point, reload, stroke, tap,
}
import ../testing/worlds
import ../world { World }

with test_tabs

test "tissue with no inlet comes back" {
  set_time_limit(3m)
  tab = open_page()
  tab.click("Blank sheet")
  tap(tab, vec2(60, 60))
  wait(2s)
  reload(tab)
  look(tab)
  expect paint_at(tab, vec2(60, 60)) == :starved and paint_at(tab, vec2(144, 100)) == :paper
  expect caption(tab) == "Now choose the Inlet tool, and press where the blood should come in."
  expect chosen(tab) == ["Trace", "Grow"] and tab.is_disabled("Undo")
}

fn touch(tab: BrowserTab, place: Vec2) -> Text {
  point(tab, place)
  wait(300ms)
  caption(tab)
}

fn vessels(world: World) -> List<network.Segment> { copy world.organ().network.segments }

test "a finished hand comes back whole, and a new lobe is then fed" {
  set_time_limit(10m)
  palm = vec2(120, 122)
  tab = open_page()
  tab.click("Hand")
  wait(1s)
  finish(tab)
  wait(2s)
  before = (figures(tab), drawing(tab), touch(tab, palm))
  expect before.2.starts_with("This vessel is")
  hand = kept_world(tab)

  reload(tab)
  look(tab)
  expect count_near(tab, vec2(250, 106), :starved) == 0
    and count_near(tab, vec2(30, 110), :artery) > 4
  expect (figures(tab), drawing(tab), touch(tab, palm)) == before
  expect tab.browser_messages().is_empty() and tab.is_disabled("Undo")

  stroke(tab, "Tissue", vec2(120, 160), vec2(110, 190))
  wait(300ms)
  expect figures(tab)[0] != "100%"
  finish(tab)
  wait(2s)
  grown = vessels(kept_world(tab))
  expect grown.size > vessels(hand).size and grown[..vessels(hand).size] == vessels(hand)
}

test "paused lungs come back paused, and then grow on from both inlets" {
  set_time_limit(10m)
  tab = open_page()
  tab.click("Lungs")
  wait(5s)
  tab.click("Pause")
  wait(2s)
  (before, young) = (figures(tab), kept_world(tab))
  reload(tab)
  expect chosen(tab) == ["Trace", "Pause"]
  wait(10s)
  expect figures(tab) == before

  tab.click("Grow")
  finish(tab)
  wait(2s)
  expect vessels(kept_world(tab))[..vessels(young).size] == vessels(young)
  tab.click("Pause")
  tab.click("Regrow")
  wait(2s)
  expect figures(tab)[1] == "2" and kept_world(tab).draft.stalks == young.draft.stalks
}

test "P still goes back to One by one after a reload" {
  set_time_limit(3m)
  tab = open_page()
  tab.click("One by one")
  tab.press("p")
  wait(2s)
  reload(tab)
  tab.press("p")
  expect chosen(tab) == ["Trace", "One by one"]
}

test "a growing tree is never kept over five seconds behind, before or after a reload" {
  set_time_limit(5m)
  tab = open_page()
  for _ in 0..2 {
    var counts = List<Int>()
    for second in 0..9 {
      counts.push(branches(tab))
      if second >= 5 {
        expect report.totals(kept_world(tab).organ()).branches >= counts[second - 5]
      }

      wait(1s)
    }

    reload(tab)
    expect branches(tab) >= counts[4] > counts[0]
  }
}

test "a change is kept though the tab is hidden, or the brush is down again, but half a stroke isn't" {
  set_time_limit(3m)
  tab = open_page()
  tab.click("Blank sheet")
  tap(tab, vec2(60, 60))
  point(tab, vec2(200, 60))
  tab.pointer_down()
  if each(false, true) { tab.hide() }
  for pause in [2s, 10s] {
    wait(pause)
    cells = kept_world(tab).organ().cells
    expect [60, 200].map(x => cells[60 * sheet.columns + x].hunger) == [1, 0]
  }
}

test "a whole sheet of the hungriest tissue comes back" {
  set_time_limit(15m)
  tab = open_page()
  tab.click("Blank sheet")
  tab.type("Brush size", "32")
  for tool in ["Tissue", "Hunger"] {
    tab.click(tool)
    if tool == "Hunger" { tab.click("Fourfold") }
    point(tab, vec2(2, 2))
    tab.pointer_down()
    for y in [F32(2), 57, 112, 167, 222] {
      for x in [F32(0), 288, 0] { point(tab, vec2(x, y)) }
    }

    tab.pointer_up()
  }

  tab.click("Inlet")
  tap(tab, vec2(2, 112))
  finish(tab, within_seconds: 200)
  wait(2s)
  before = (figures(tab), drawing(tab))
  reload(tab)
  expect (figures(tab), drawing(tab)) == before
  expect (figures(tab)[0], figures(tab)[2]) == ("100%", "2580.5 mL/min")
}

const lost = "The last organ couldn't be brought back."

test "a damaged organ isn't used, and the page says so and opens as on a first visit" {
  set_time_limit(5m)
  var kidney = World(:kidney, 1)
  worlds.finish(edit kidney)
  tab = open_page()
  reload(tab)
  first = figures(tab)
  expect not tab.is_visible(lost)

  for damage in archive.Damage.all {
    tab.store_file("organ", archive.damaged(kidney, damage))
    reload(tab)
    expect tab.is_visible(lost) and figures(tab) == first
  }

  for written in [Record.of(kidney).write(), archive.kept_before_labels(kidney)] {
    tab.store_file("organ", written)
    reload(tab)
    expect not tab.is_visible(lost) and figures(tab)[0] == "100%" and listed(tab) == []
  }
}

const refused = "This browser won't store the organ, so it will be lost when the page closes."

test "if the browser won't store it, the page says so once, works on, and asks before it's left" {
  set_time_limit(5m)
  tab = open_page()
  tab.click("Blank sheet")
  wait(2s)
  tab.set_storage_full(true)
  tap(tab, vec2(60, 60))
  wait(2s)
  expect tab.is_visible(refused)
  wait(20s)
  tab.click("Inlet")
  tap(tab, vec2(40, 60))
  wait(5s)
  expect figures(tab)[0] == "100%" and not tab.is_visible(refused)

  // It goes on trying, so the organ is kept as soon as there's room.
  has_room = each(false, true)
  tab.set_storage_full(not has_room)
  wait(4s)
  reload(tab)
  expect tab.browser_messages().has("Leave site?") == not has_room
  expect figures(tab)[0] == (if has_room { "100%" } else { "0%" }) and not tab.is_visible(lost)
}

test "the browser asks before the page is left, only while a change isn't kept yet" {
  set_time_limit(5m)
  tab = open_page()
  var questions = 0
  for pause in [0s, 2s] {
    for deed in ["Trace", "Erase", "Tissue", "Inlet", "Regrow", "One by one"] {
      tab.click("Grow")
      tab.click("Lungs")
      wait(2s)
      tab.click(deed)
      tap(tab, if deed == "Inlet" { vec2(15, 140) } else { vec2(4, 4) })
      wait(pause)
      reload(tab)

      // There's nothing to erase in the corner, and growth isn't a change of hers.
      if pause == 0s and deed is not "Trace" | "Erase" { questions += 1 }
      expect tab.browser_messages() == List.filled(questions, "Leave site?")
    }
  }
}
