// Runs the world, a frame at a time. It's too large to keep in a var, which is copied whenever it's
// edited. So the task here holds it, takes her commands from the inbox, and shows it to each part
// of the page that follows it.
import browser
import ./download
import ./draft { InletRefusal }
import ./gpu_search
import ./inbox
import ./keeper
import ./messages
import ./names
import ./picture/picture { Picture }
import ./readout
import ./tools
import ./viewport
import ./world { Command, Refusal, World }

var screen: HTMLCanvasElement? = none

pub fn attach(canvas: HTMLCanvasElement) { @screen = canvas }

// The world outlasts the GPU, so that nobody's painting is lost with it.
task play {
  run while @screen is some(canvas)

  var world = await keeper.open(), picture: Picture? = none
  var last_frame = await serve_until_frame(edit world)
  loop {
    now = await serve_until_frame(edit world)

    // A hidden tab gets no frames, so the gap is limited.
    seconds = min(now - last_frame, 100.0) / 1000.0
    last_frame = now
    if gpu_search.state == :found { world.step(seconds) }
    readout.follow(world)
    if gpu_search.state == :found { draw(edit picture, canvas, world) } else { picture = none }
  }
}

fn draw(edit picture: Picture?, canvas: HTMLCanvasElement, world: World) {
  viewport.fit_to(canvas)
  names.follow(world)
  if picture is none { picture = Picture(world) }
  if edit picture is some(shown) {
    viewport.note_glass(shown.draw(canvas, world, viewport.lens, tools.held == :hunger))
  }
}

live has_requests = inbox.is_ready or download.is_wanted or keeper.wants_record

// Returns the next frame's time. Requests don't wait for that, since a tab that has been hidden
// still has to keep its last change.
fn serve_until_frame(edit world: World) -> F64 {
  loop {
    serve(edit world)
    frame = await race(
      () => some(await Window.next_frame()),
      () => {
        await until @has_requests
        none
      },
    )
    if frame is some(time) { return time }
  }
}

fn serve(edit world: World) {
  for command in inbox.take_ready() {
    if gpu_search.state == :found or command is :hover(_) { pass_on(edit world, command) }
  }

  if gpu_search.state == :missing {
    world.interrupt()
    messages.follow_offer(world)
  }

  inbox.follow(world)
  download.follow(world)
  keeper.follow(world)
}

fn pass_on(edit world: World, command: Command) {
  labels = copy world.labels
  world.obey(command) catch failure {
    match failure {
      Refusal(refusal) => messages.explain(refusal)
      InletRefusal(refusal) => messages.explain_inlet(refusal)
    }
  }

  messages.follow_offer(world)
  if world.labels == labels { return }

  // This doesn't wait for a frame, or a field would go back to its old name until then.
  readout.refresh(world)
  if command is :load(_) | :regrow(_) { messages.say_labels_went() }
}
