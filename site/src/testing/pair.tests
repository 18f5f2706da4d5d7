// Two discs of tissue, each with an inlet, in a world or on a page. Places are in cells.
import shading { vec2 }
import test_tabs { BrowserTab }
import ../rules/network { SegmentId }
import ../touch
import ../world { World }
import ./audit
import ./viewer { tap }
import ./worlds { add_inlet, finish, label, midpoint, stroke }

pub const left_disc = vec2(70, 112)
pub const right_disc = vec2(200, 112)
pub const left_inlet = vec2(30, 112)
pub const right_inlet = vec2(230, 112)

// Only the stalks have grown. It has the seed that the page's first blank sheet does.
pub fn young() -> World {
  var world = World(:kidney, 1)
  world.obey(:load(:blank))
  stroke(edit world, :tissue, 32, [left_disc])
  stroke(edit world, :tissue, 20, [right_disc])
  for mouth in [left_inlet, right_inlet] { add_inlet(edit world, mouth) }

  world
}

// Makes the same on a page, with Pause on, and picks up Label.
pub fn paint_on(tab: BrowserTab) {
  tab.click("Pause")
  tab.click("Blank sheet")
  for (size, center) in [("32", left_disc), ("20", right_disc)] {
    tab.type("Brush size", size)
    tap(tab, center)
  }

  tab.click("Inlet")
  for mouth in [left_inlet, right_inlet] { tap(tab, mouth) }
  tab.press("6")
}

pub fn grown() -> World {
  var world = young()
  finish(edit world)
  world
}

// The first segment beyond `trunk` that carries at most this much, and that nothing hides.
fn branch_of(world: World, trunk: SegmentId, most: Int) -> SegmentId {
  for id, flow in world.organ().flows {
    if most / 2 < flow <= most
        and audit.passes_through(world.organ(), id, trunk)
        and touch.vessel_at(world.organ(), midpoint(world.organ(), id), 0) == id {
      return id
    }
  }

  panic("no such branch")
}

// The grown pair, with labels on the left inlet, on a branch of that, and on a twig of the branch.
pub fn nested() -> World {
  var world = grown()
  branch = branch_of(world, 0, 1200)
  for place in [
    left_inlet,
    midpoint(world.organ(), branch),
    midpoint(world.organ(), branch_of(world, branch, 150)),
  ] {
    label(edit world, place)
  }

  world
}
