import shading { vec2 }
import ./audit { discs }
import ./mosaic

fn draft_of(all: [(Vec2, F32, Hunger)]) -> Draft { Draft { organ: discs(all), stalks: [] } }

test "an inlet can be opened along the edge of the sheet" {
  var draft = draft_of([(vec2(100, -2), 4, 1)])
  expect draft.open_inlet(vec2(80, 0.25)) succeeds
}
