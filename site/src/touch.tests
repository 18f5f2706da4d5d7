import shading { vec2 }
import ./testing/audit { discs, grow_fully, open_inlet }

test "a touch finds the nearest wall of all, unless that's beyond the slack" {
  var organ = discs([(vec2(30, 30), 16, 4)]), hits = 0, misses = 0
  expect open_inlet(edit organ, vec2(4, 30))
  grow_fully(edit organ)
  slack = each(F32(0.25), 3)
  for id in mosaic.cells_near(vec2(24, 30), 24) {
    place = mosaic.nucleus(id)
    point = mosaic.point_at(place) else panic("a nucleus is on the sheet")
    walls = List.filled_by(organ.flows.size, k => {
      organ.network.segments[k].line.distance_to(point) - caliber.radius(organ.flows[k])
    })

    if vessel_at(organ, place, slack) is some(vessel) {
      expect walls[vessel] == walls.min() and walls[vessel] <= F64(slack) * 64.0
      hits += 1
    } else {
      expect walls.all(wall => wall > F64(slack) * 64.0)
      misses += 1
    }
  }

  expect hits > 100 and misses > 100
}

expect caliber.radius(4 * sheet.cell_count) < F64(widest) * F64(sheet.cell_size)
