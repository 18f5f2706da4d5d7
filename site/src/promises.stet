// What a command may do to the world. Each of these is one of README.md's proved rules, in the same
// order, and is claimed of the world `before` and `after` every command.
part of world

// Vessels never move, and their flows never fall, unless the whole organ is replaced.
spec fn vessels_never_move(
  before: World,
  command: Command,
  after: World,
  is_refused: Bool,
) -> Bool {
  is_pinch = command is :cancel_stroke and before.mark is not none
  if is_refused or not (is_pinch or command is :undo | :load(_) | :regrow(_)) {
    has_only_grown(before.draft.organ, after.draft.organ)
  }
}

// Looking leaves the organ alone. So do choosing a pace, a command that's refused, and an inlet
// that's only offered.
spec fn looking_leaves_the_organ_alone(
  before: World,
  command: Command,
  after: World,
  is_refused: Bool,
) -> Bool {
  is_only_offered = command is :open_inlet(_) and after.offers_made != before.offers_made
  if is_refused or is_only_offered or command is :hover(_) | :inject(_) | :set_pace(_) {
    identical(after.draft, before.draft)
  }
}

// Regrowing keeps the tissue and its hunger, but for any that was to be erased or toned down.
spec fn regrowing_keeps_the_tissue(before: World, command: Command, after: World) -> Bool {
  if command is :regrow(change) { keeps_tissue(before.draft.organ, change, after.draft.organ) }
}

spec fn a_stroke_can_be_taken_back(before: World, command: Command, after: World) -> Bool {
  // Until it ends, a stroke only changes the draft. So a pinch leaves the dye and Undo alone.
  leaves_the_rest = identical(after.touched, before.touched)
    and identical(after.history, before.history)
    and identical(after.growth, before.growth)

  // It keeps the draft and the paint that it began with. A pinch brings that draft back, and
  // lifting changes no cell.
  match command {
    :start_stroke(brush, _) => after.mark is some(mark)
      and identical(mark.before, before.draft)
      and mark.stroke.brush.paint == brush.paint
      and (leaves_the_rest or before.mark is not none)
    :extend_stroke(_) => identical(after.mark?.before, before.mark?.before)
      and after.mark?.stroke.brush.paint == before.mark?.stroke.brush.paint
      and leaves_the_rest
    :cancel_stroke =>
      identical(after.draft, before.mark?.before else before.draft) and leaves_the_rest
    :end_stroke => identical(after.draft, before.draft)
    else => true
  }
}

spec fn no_offer_overrules_a_stroke(
  before: World,
  command: Command,
  after: World,
  is_refused: Bool,
) -> Bool {
  // Only the offer that's up can be taken, and only once.
  is_taken_once = if command is :regrow(some(change)) and not is_refused {
    before.offer == change and after.offer is none
  }

  // A stroke holds the offer that was up when it began.
  is_held = if command is :start_stroke(_, _) {
    identical(after.mark?.offer, before.offer)
  } else if after.mark is some(mark) {
    identical(mark.offer, before.mark?.offer)
  }

  // No offer outlasts a stroke that asked for something else, or the organ that it was made for.
  is_unchanged = after.offer is none or identical(after.offer, before.offer)
  is_fair = match command {
    :end_stroke if before.mark is some(mark) => mark.stroke.stands_behind(mark.offer, after.offer)
    :cancel_stroke if before.mark is some(mark) => identical(after.offer, mark.offer)
    :open_inlet(_) => is_unchanged or after.offer is some(:add_inlet(_) | :remove_inlet(_))
    :load(_) | :undo => after.offer is none
    else => is_unchanged
  }

  // The page goes by this count to tell that there's a new one to show.
  is_counted = is_unchanged or after.offers_made > before.offers_made
  is_taken_once and is_held and is_fair and is_counted
}

spec fn is_labeling(command: Command) -> Bool { command is :label(_) | :rename(_, _) | :unlabel(_) }

spec fn labels_stay_on_their_vessels(
  before: World,
  command: Command,
  after: World,
  is_refused: Bool,
) -> Bool {
  // Labeling never changes tissue or vessels, and doesn't disturb growth or a stroke.
  is_only_labeled = if is_labeling(command) {
    none_has_moved(before.labels, after.labels)
      and identical(after.draft, before.draft)
      and identical(after.growth, before.growth)
      and identical(after.mark, before.mark)
  }

  // A new tree has no labels. Painting, new inlets and refusals leave them as they are.
  are_kept = if not is_refused and command is :load(_) | :regrow(_) {
    after.labels.all.is_empty()
  } else if is_refused or not (is_labeling(command) or command is :undo) {
    after.labels == before.labels
  }

  is_only_labeled and are_kept
}

spec fn idle_work_is_no_change(before: World, command: Command, after: World) -> Bool {
  is_idle = match command {
    :start_stroke(_, _) | :end_stroke => before.settled().organ.cells == before.draft.organ.cells
    else => is_labeling(command) and after.labels == before.labels
  }

  // A stroke or labeling that leaves all as it was is no step for Undo, and so can't push one out.
  // Nor is it a change of hers, any more than looking is, or a stroke that hasn't ended.
  if is_idle {
    identical(after.history, before.history) and after.edition == before.edition
  } else if command is :hover(_) | :inject(_) | :extend_stroke(_) | :cancel_stroke {
    after.edition == before.edition
  }
}

// Whatever changes what's kept is counted, which is how the keeper knows to keep it.
spec fn every_change_is_counted(before: World, after: World) -> Bool {
  after.edition.changes > before.edition.changes
    or (after.edition == before.edition
      and after.pacing == before.pacing
      and after.labels == before.labels
      and after.settled().organ.network.segments == before.settled().organ.network.segments
      and after.settled().organ.cells == before.settled().organ.cells
      and identical(after.settled().stalks, before.settled().stalks))
}
