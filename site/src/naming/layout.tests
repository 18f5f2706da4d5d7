import ../testing/geometry { do_cross, ends_of }

type Vessels = List<(u8, u8)> where it.size <= 12

// The places are coarse, so that many are in line with each other and with the column's edge.
test "the column that's the last resort has no overlaps or crossings" (
  vessels: Vessels,
  width: u8,
) {
  page = Rect { low: vec2(0, 0), high: vec2(100, 60) }
  places = Set.of(vessels.map(((x, y)) => (x % 6, y % 6))).keys()
  spots = in_a_column(
    places.map(((x, y)) => Spot(vec2(F32(x), F32(y)) * 10, vec2(F32(width % 9 + 1) * 10, 4.5))),
    page,
  )
  for k, spot in spots {
    expect page.joined(spot.box) == page
    for other in spots[..k] {
      expect not spot.box.overlaps(other.box)
        and not do_cross(ends_of(spot.leader), ends_of(other.leader))
    }
  }
}
