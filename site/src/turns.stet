// Decides which tab may keep its organ. The one that she changed last always may. So may one that
// opened with what's kept, until another tab changes its own or keeps it.
import page
import uuid

// These hold a random name for her latest change, and for the latest turn that any tab has taken.
// A tab also has the name of its own latest change, which lasts through a reload.
const change_key = "organ-change"
const turn_key = "organ-turn"

var known_turn: Text? = none

// Call this before reading what's kept. Returns whether any tab has had a turn.
pub fn join() -> Bool {
  @known_turn = Storage.get(:local, turn_key)
  @known_turn is not none
}

// Leaves what's kept alone, until she changes something in this tab.
pub fn stand_aside() {
  @known_turn = none
  _ = Storage.set(:tab, change_key, none)
}

pub fn note_change() {
  name = fresh_name()
  for area in [page.StorageArea.local, :tab] { _ = Storage.set(area, change_key, name) }
  begin_turn()
}

// Returns false if it's another tab's organ that should be kept.
pub fn take_turn() -> Bool {
  is_changed_last =
    Storage.get(:tab, change_key) is some(name) and Storage.get(:local, change_key) == name
  is_overtaken = Storage.get(:local, turn_key) is some(latest) and latest != @known_turn
  if is_overtaken and not is_changed_last { return false }
  begin_turn()
  true
}

// The name is read back, so that a tab isn't shut out by a browser that won't store it.
fn begin_turn() {
  _ = Storage.set(:local, turn_key, fresh_name())
  @known_turn = Storage.get(:local, turn_key)
}

fn fresh_name() -> Text { "{uuid.v4(Random.bytes(16))}" }
