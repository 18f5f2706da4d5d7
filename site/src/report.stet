// The figures and captions that the page gives, in a doctor's units.
import ./mosaic
import ./rules/atlas
import ./rules/caliber
import ./rules/labels { Label }
import ./rules/network { SegmentId }
import ./rules/organ { Choice, Organ }
import ./rules/sheet
import ./rules/territory { Territory }
import ./world { World }

// A cell of plain tissue takes this many milliliters a minute.
const unit_flow = 0.01

// `percent_fed` is by demand, and is rounded down, so that 100 means all of it.
pub data Totals { branches: Int = 0, percent_fed: Int = 0, flow: F64 = 0.0, microliters: F64 = 0.0 }

pub fn totals(organ: Organ) -> Totals {
  flow = atlas.inflow(organ)
  var volume = 0
  for id, segment in organ.network.segments {
    volume += caliber.volume(segment.line, organ.flows[id])
  }

  Totals {
    branches: Set.of(organ.cells.filter_map(cell => cell.tip)).size,
    percent_fed: flow * 100 / max(total_demand(organ), 1),
    flow: F64(flow) * unit_flow,
    microliters: caliber.microliters(volume),
  }
}

fn total_demand(organ: Organ) -> Int { organ.cells.sum(cell => Int(cell.hunger)) }

// A line of the list of labels, with the flow to its territory and that flow's share of the demand.
pub data Entry { label: Label, flow: Text, share: Text }

pub fn legend(world: World) -> List<Entry> {
  (flows, demand) = (world.atlas().flows(world.organ()), total_demand(world.organ()))
  world.labels.all.map(label => Entry {
    label,
    flow: "{milliliters(flows[label.number])} mL/min",
    share: percentage(flows[label.number], demand),
  })
}

fn milliliters(flow: Int) -> Text { (F64(flow) * unit_flow).to_fixed(2) }

fn percentage(flow: Int, demand: Int) -> Text {
  percent = 100.0 * F64(flow) / F64(max(demand, 1))
  "{percent.to_fixed(if percent < 1.0 { 2 } else { 1 })}%"
}

// The words under the picture, which say what's shown or what to do next.
pub fn caption(world: World) -> Text {
  organ = world.organ()
  if world.touched is some(touched) { return describe_vessel(organ, touched.vessel) }
  if total_demand(organ) == 0 { return "Paint the shape of an organ with the Tissue brush." }
  if organ.flows.is_empty() {
    return "Now choose the Inlet tool, and press where the blood should come in."
  }

  if not world.is_growing() and organ.cells.any(cell => cell.is_waiting()) {
    if is_stalled(organ) {
      return "Some tissue is too narrow for a branch. Widen it with the Tissue brush."
    }

    return "No vessel can reach the pale tissue. Paint a bridge to it, or give it an inlet."
  }

  if world.pace() == :study
      and world.is_growing()
      and world.growth.showings.last() is some(showing) {
    return describe_choice(showing.trial.choice)
  }

  if world.pace() == :study and not world.is_growing() {
    return "All the tissue is fed. Paint some more, or press Regrow, to watch branches being chosen."
  }

  "Touch any branch to shade the territory that it supplies."
}

// Whether any waiting cell is joined to a fed one. If so, two such cells meet somewhere on the way.
fn is_stalled(organ: Organ) -> Bool {
  any id, cell in organ.cells {
    cell.is_waiting() and mosaic.neighbors(id).any(other => organ.cells[other].tip is not none)
  }
}

pub fn describe_vessel(organ: Organ, vessel: SegmentId) -> Text {
  territory = Territory.of(organ, vessel)
  patches = Set.of(organ.cells.filter(cell => territory.has(cell)).map(cell => cell.tip)).size
  flow = organ.flows[vessel]
  millimeters = 2.0 * caliber.radius(flow) / F64(sheet.units_per_mm)
  "This vessel is {millimeters.to_fixed(2)} mm wide and carries {milliliters(flow)} mL a minute"
    + " to {patches.with_noun("patch", "patches")}, which is {percentage(flow, total_demand(organ))} of the organ's demand."
}

fn describe_choice(choice: Choice) -> Text {
  volumes = choice.verdicts.filter_map(verdict => if verdict is :valid(volume) {
    some(volume)
  } else {
    none
  })

  (some(least), some(most)) = (volumes.min(), volumes.max()) else return ""
  tried = "This patch tried {choice.verdicts.size.with_noun("junction", "junctions")}, of which {volumes.size} had a clear route."
  best = "{tried} The one in green adds {caliber.microliters(least).to_fixed(3)} µL of blood"
  if volumes.size == 1 {
    "{best}."
  } else {
    "{best}, where the worst would add {caliber.microliters(most).to_fixed(3)}."
  }
}
