// Writes what's kept of a world as bytes, and reads it back.
import bytes { Bytes }
import crc
import shading { vec2 }
import ./columns { Columns }
import ./draft { Draft }
import ./growth/growth { Pacing }
import ./growth/inlets { Stalk }
import ./rules/labels { Label, Labels }
import ./world { World }

// Each stalk is its mouth's place and then its end's. The seed is kept so that the next tree is a
// new one, and `is_finished` so that tissue which couldn't be fed isn't tried again. An organ that
// was kept before there were labels has none.
pub type Record {
  organ: Columns,
  stalks: List<(F32, F32, F32, F32)>,
  pacing: Pacing,
  seed: u32,
  is_finished: Bool,
  labels: List<Label> = [],
}

Record is Bytes

pub fn Record.of(world: World) -> Record {
  claim result.organ.holds(world.settled().organ) and result.pacing == world.pacing
  claim result.labels == world.labels.all

  draft = world.settled()
  Record {
    organ: Columns.of(draft.organ),
    stalks: draft.stalks.map(stalk => (stalk.mouth.x, stalk.mouth.y, stalk.end.x, stalk.end.y)),
    pacing: world.pacing,
    seed: u32.wrap(world.seed),
    is_finished: world.growth.is_done(),
    labels: world.labels.all,
  }
}

// Damage can give an organ that obeys every rule but was never drawn, so a checksum comes last.
pub fn Record.write(self) -> List<u8> {
  claim Record.read(result) is some(same) and identical(same, self)

  var written = bytes.encode(self)
  written.put_le32(crc.crc32(0, written))
  written
}

fn Record.read(written: [u8]) -> Record? {
  end = written.size - 4
  if end < 0 or written.le32(end) != crc.crc32(0, written[..end]) { return none }
  bytes.try_decode<Record>(written[..end])
}

// This is none if the bytes are damaged, or if their organ would break a rule.
pub fn restore(written: [u8]) -> World? {
  claim never panics
  claim if result is some(world) {
    Record.read(written) is some(record)
      and record.organ.holds(world.organ())
      and world.pacing == record.pacing
      and world.labels.all == record.labels
  }

  record = try Record.read(written)
  stalks =
    record.stalks.map(((x, y, to_x, to_y)) => Stalk { mouth: vec2(x, y), end: vec2(to_x, to_y) })
  draft = try Draft.of(try record.organ.organ(), stalks)
  labels = try Labels.of(record.labels)
  if not labels.are_within(draft.organ.flows.size) { return none }
  World.resumed(draft, labels, record.pacing, record.seed, record.is_finished)
}
