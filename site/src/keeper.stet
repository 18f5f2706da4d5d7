// Keeps the organ in the browser, and brings it back.
import router
import worker
import widgets/toasts
import ./archive { Record }
import ./turns
import ./world { Edition, World }

// The largest organ takes over a megabyte, so it's kept as a file.
const file_key = "organ"

// Growth alone is kept this often, and what the browser refused is offered again.
const growth_wait = 3s

// A burst of changes is kept as one. This also lets another tab finish a write that it had begun.
const change_wait = 500ms

// The editions that are on the sheet, that the browser was last given, and that it last took.
var shown = Edition {}
var offered = Edition {}
var kept = Edition {}
var is_growing = false
var has_been_refused = false

live is_urgent = @shown.changes != @offered.changes or (@shown != @offered and not @is_growing)

// While this is true, the keeper is waiting for a call of `follow`.
pub var wants_record = false

// The world that was kept, or else that of a first visit.
pub fn open() -> World {
  world = await bring_back() else World.opening()
  (@shown, @offered, @kept) = (world.edition, world.edition, world.edition)
  world
}

fn bring_back() -> World? {
  may_be_kept = turns.join()
  match await Storage.get_file(file_key) {
    :found(file) => {
      written = await Files.read_bytes(file)
      if written is some(all) and archive.restore(all) is some(world) { return world }
    }
    :missing => return none

    // It may be readable next time, so the kidney mustn't take its place.
    :failed(_) => if may_be_kept { turns.stand_aside() } else { return none }
  }

  warn("The last organ couldn't be brought back.")
  none
}

fn warn(text: Str) { toasts.show(text, kind: :warning, duration: 15s) }

// Call this whenever the world may have changed.
pub fn follow(world: World) {
  if world.edition.changes != @shown.changes { turns.note_change() }
  (@shown, @is_growing) = (world.edition, world.is_growing())
  if replace(edit @wants_record, false) { store(Record.of(world), world.edition) }
}

task guard_work {
  run while @shown.changes != @kept.changes

  await router.ask_before_leaving("Leave, and lose your last change?")
}

task keep_up {
  loop {
    await until @shown != @kept
    await race(() => await sleep(growth_wait), () => { await until @is_urgent })
    await sleep(change_wait)
    @wants_record = true
    await until not @wants_record and not store.running
  }
}

action store(record: Record, edition: Edition) {
  queue if running

  @offered = edition

  // Writing a large organ here would cost a frame.
  written = await worker.run(() => record.write()) else record.write()
  file = Files.from_bytes(file_key, "application/octet-stream", written)

  // If another tab's organ is kept instead, there's nothing more to wait for.
  if not turns.take_turn() or await Storage.set_file(file_key, file) {
    @kept = edition
  } else if not replace(edit @has_been_refused, true) {
    warn("This browser won't store the organ, so it will be lost when the page closes.")
  }
}
