// The rules add a whole branch at once, but it's shown growing. This says when each segment
// appears.
import ../rules/network { Network }
import ../rules/sheet

// Times are in seconds. `distance` is how many cells the blood travels to reach the segment's
// start.
pub data Moments { starts: F32, ends: F32, distance: F32, length: F32 }

pub type Timeline { pub readonly segments: List<Moments> = [] }

pub fn Timeline.new() -> Timeline { Timeline {} }

// Schedules the segments that are new. None starts before `time`, or before its parent has ended.
pub fn Timeline.extend(edit self, network: Network, time: F32, cells_a_second: F32) {
  for segment in network.segments[@segments.size..] {
    var starts = time, distance: F32 = 0
    if segment.parent is some(id) {
      parent = @segments[id]
      (starts, distance) = (max(time, parent.ends), parent.distance + parent.length)
    }

    length = F32(segment.line.length()) / F32(sheet.cell_size)
    @segments.push(Moments { starts, ends: starts + length / cells_a_second, distance, length })
  }
}
