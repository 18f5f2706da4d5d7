// Decides where each label's name is written. Places are in cells.
import shading { Vec2, vec2 }
import ../mosaic { place_of }
import ../rules/labels { Label }
import ../rules/organ { Organ }
import ./cover { Cover }
import ./footprints { Leader, Rect }
import ./layout { Spot }

// `box` holds a mark of the label's color and then its name, in letters whose size is `em`.
pub data Callout { label: Label, em: F32, box: Rect, leader: Leader }

// The size of the letters on a plate, which is 2.5 mm.
const usual_em: F32 = 5

// On the screen, names keep inside the sheet's border.
pub const whole_sheet = Rect { low: vec2(2, 2), high: mosaic.size - 2 }

// A box is this many ems high, and wider than its mark and name by `padding`.
const line_height: F32 = 1.25
const padding: F32 = 0.6

// A mark is a square of this many ems, and `mark_room` includes the gap after it.
const mark_side: F32 = 0.7
const mark_room: F32 = 1

// Where the middle of the name's baseline is.
pub fn Callout.baseline(self) -> Vec2 { @box.middle() + vec2(mark_room / 2, 0.33) * @em }

pub fn Callout.mark(self) -> Rect {
  low = @box.low + vec2(padding, line_height - mark_side) / 2 * @em
  Rect { low, high: low + mark_side * @em }
}

// A label, the middle of its vessel, and the size of its box in ems.
data Measured { label: Label, vessel: Vec2, size: Vec2 }

// Names that have been measured and not yet placed. It's small enough to hand to a worker.
pub type Job { names: List<Measured>, cover: Cover }

// `width_of` measures a name in ems.
pub fn Job.new(organ: Organ, labels: [Label], width_of: fn(Str) -> F32) -> Job {
  names = labels.map(label => {
    line = organ.network.segments[label.vessel].line
    vessel = place_of(line.from).mix(place_of(line.to), 0.5)
    Measured { label, vessel, size: vec2(mark_room + width_of(label.name) + padding, line_height) }
  })

  Job { names, cover: Cover.of(organ) }
}

// Finds every name a place on the page, where it overlaps no other and its leader crosses none.
// Smaller letters, down to `least_em`, are used if that gets more of them onto bare paper.
pub fn Job.arrange(self, page: Rect, least_em: F32 = usual_em) -> List<Callout> {
  var best = @arrange_at(page, max(usual_em, least_em))
  for em in [usual_em * 0.87, usual_em * 0.75] {
    if em < least_em or @count_off_paper(best) == 0 { break }
    smaller = @arrange_at(page, em)
    if @count_off_paper(smaller) < @count_off_paper(best) { best = smaller }
  }

  best
}

// A drawing can be larger than the sheet, so there's always bare paper beside it.
pub fn Job.arrange_with_margins(self) -> List<Callout> {
  widest = @names.map(name => name.size.x * usual_em).max() else return []
  margin = vec2(widest.ceil() + 10, 50)
  @arrange(Rect { low: Vec2.zero() - margin, high: mosaic.size + margin })
}

fn Job.count_off_paper(self, callouts: [Callout]) -> Int {
  callouts.count(callout => @cover.under(callout.box) > 0)
}

// A name is shrunk further if the page couldn't hold a column of its like.
fn Job.arrange_at(self, page: Rect, em: F32) -> List<Callout> {
  ems = @names.map(name => {
    room = page.size() / vec2(1, F32(@names.size)) * 0.9 / name.size
    min(em, min(room.x, room.y))
  })

  wanted = List.filled_by(ems.size, k => Spot(@names[k].vessel, @names[k].size * ems[k]))
  spots = layout.arrange(wanted, page, @cover)
  List.filled_by(ems.size, k => Callout {
    label: @names[k].label,
    em: ems[k],
    box: spots[k].box,
    leader: spots[k].leader,
  })
}
