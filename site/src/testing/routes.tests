// Routes that tests draw by hand.
import ../rules/lines { Line }
import ../rules/network { Route, SegmentId }
import ../rules/sheet { Point }

pub fn route(junction: SegmentId?, corners: [(Int, Int)]) -> Route {
  points = corners.map(((x, y)) => Point { x, y })
  Route {
    junction,
    lines: List.filled_by(points.size - 1, k => Line { from: points[k], to: points[k + 1] }),
  }
}
