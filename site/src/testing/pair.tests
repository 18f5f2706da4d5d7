// The ticket's "pair": two discs, each with an inlet. Places are in cells.
import shading { Vec2, vec2 }
import test_tabs { BrowserTab, wait }
import ./audit
import ../brush { Brush, Paint }
import ../mosaic
import ../rules/network { SegmentId }
import ../touch
import ./viewer { figures, tap }
import ../world { Aim, World }

pub const left_disc = vec2(70, 112)
pub const right_disc = vec2(200, 112)
pub const left_inlet = vec2(30, 112)
pub const right_inlet = vec2(230, 112)

// Only the stalks have grown. It has the seed that the page's first blank sheet does.
pub fn young() -> World {
  var world = World(:kidney, 1)
  world.obey(:load(:blank))
  dab(edit world, :tissue, 32, left_disc)
  dab(edit world, :tissue, 20, right_disc)
  for mouth in [left_inlet, right_inlet] { world.obey(:open_inlet(mouth)) }

  world
}

// Makes the same on a page, with Pause on, and picks up Label.
pub fn paint_on(tab: BrowserTab) {
  tab.click("Pause")
  tab.click("Blank sheet")
  for (size, center) in [("32", left_disc), ("20", right_disc)] {
    tab.type("Brush size", size)
    tap(tab, center)
  }

  tab.click("Inlet")
  for mouth in [left_inlet, right_inlet] { tap(tab, mouth) }
  tab.press("6")
}

pub fn grow_on(tab: BrowserTab) {
  tab.click("Grow")
  wait(300ms)
  for _ in 0..60 {
    if figures(tab)[0] == "100%" { return wait(3s) }
    wait(1s)
  }

  panic("it didn't finish")
}

pub fn grown() -> World {
  var world = young()
  finish(edit world)
  world
}

pub fn finish(edit world: World) {
  while world.is_growing() { world.step(0.1) }
}

pub fn dab(edit world: World, paint: Paint, radius: F32, place: Vec2) {
  world.obey(:start_stroke(Brush { paint, radius }, place))
  world.obey(:end_stroke)
}

pub fn label(edit world: World, place: Vec2) { world.obey(:label(Aim { place, slack: 8.0 / 3 })) }

pub fn midpoint(world: World, id: SegmentId) -> Vec2 {
  line = world.organ().network.segments[id].line
  mosaic.place_of(line.from).mix(mosaic.place_of(line.to), 0.5)
}

// The first segment beyond `trunk` that carries at most this much, and that nothing hides.
pub fn branch_of(world: World, trunk: SegmentId, most: Int) -> SegmentId {
  for id, flow in world.organ().flows {
    if most / 2 < flow <= most
        and audit.passes_through(world.organ(), id, trunk)
        and touch.vessel_at(world.organ(), midpoint(world, id), 0) == id {
      return id
    }
  }

  panic("no such branch")
}

// The grown pair, with labels on the left inlet, on a branch of that, and on a twig of the branch.
pub fn nested() -> World {
  var world = grown()
  branch = branch_of(world, 0, 1200)
  for place in [
    left_inlet,
    midpoint(world, branch),
    midpoint(world, branch_of(world, branch, 150)),
  ] {
    label(edit world, place)
  }

  world
}
