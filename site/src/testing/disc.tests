// One disc of tissue, on a page. It's the pair's left one, with no inlet until it's fed.
import test_tabs { BrowserTab }
import ./pair { left_disc, left_inlet }
import ./viewer { dab, flow, grow_on, tap }

pub fn make_disc(tab: BrowserTab) {
  tab.click("Blank sheet")
  dab(tab, "Tissue", 32, left_disc)
  tab.click("Hunger")
}

// Returns the flow once the disc is fed.
pub fn feed(tab: BrowserTab) -> Text {
  tab.click("Inlet")
  tap(tab, left_inlet)
  grow_on(tab)
  flow(tab)
}

pub const fed_figures: List<Text> = ["100%", "385", "32.2 mL/min", "51.9 µL"]
