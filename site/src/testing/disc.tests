// One disc of tissue, on a page. It's the pair's left one, with no inlet until it's fed.
import shading { Vec2 }
import test_tabs { BrowserTab, wait }
import ./pair { left_disc, left_inlet }
import ./viewer { figures, tap }

pub fn make_disc(tab: BrowserTab) {
  tab.click("Blank sheet")
  tab.type("Brush size", "32")
  tap(tab, left_disc)
  tab.click("Hunger")
}

pub fn press(tab: BrowserTab, level: Str, size: Int, place: Vec2) {
  tab.click("Hunger")
  tab.click(level)
  tab.type("Brush size", "{size}")
  tap(tab, place)
}

pub fn flow(tab: BrowserTab) -> Text {
  wait(300ms)
  figures(tab)[2]
}

// Returns the flow once the disc is fed.
pub fn feed(tab: BrowserTab) -> Text {
  tab.click("Inlet")
  tap(tab, left_inlet)
  pair.grow_on(tab)
  flow(tab)
}

pub const fed_figures: List<Text> = ["100%", "385", "32.2 mL/min", "51.9 µL"]
