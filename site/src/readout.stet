// What the panel and the caption say about the world.
import ./gpu_search
import ./report { Entry, Totals }
import ./world { World }

pub var totals = Totals {}
pub var caption = ""
pub var legend: List<Entry> = []
pub var can_undo = false

// Adding up the figures takes a while, so a growing tree only has that done this often.
const seconds_between_reports = 0.15

var reported_revision = -1
var next_report_due = 0.0

// Call this at each frame.
pub fn follow(world: World) {
  // The world's time stands still without a GPU, so waiting for it would never end.
  is_due = world.time >= @next_report_due or gpu_search.state != :found
  if world.revision == @reported_revision or not is_due { return }
  (@reported_revision, @next_report_due) = (world.revision, world.time + seconds_between_reports)
  refresh(world)
}

pub fn refresh(world: World) {
  @totals = report.totals(world.organ())
  @caption = report.caption(world)
  @legend = report.legend(world)
  @can_undo = world.can_undo()
}
