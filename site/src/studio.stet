// Runs the world, and stands between it and the page's controls. The world is too large to keep in
// a var, which is copied whenever it's edited. So commands are queued for the task that holds it,
// and that reports back.
import browser
import graphics
import worker
import extra/gestures { Motion }
import widgets/toasts
import ./draft { Change, InletRefusal }
import ./gpu_search
import ./inbox
import ./keeper
import ./lens { Lens }
import ./naming/callouts { Callout, Job, whole_sheet }
import ./naming/lettering
import ./picture/magnifier { Magnifier }
import ./picture/picture { Picture }
import ./report { Entry, Totals }
import ./rules/labels { Number }
import ./svg
import ./tools
import ./world { Command, Refusal, World }

pub var lens = Lens()
pub var glass: Magnifier? = none
pub var totals = Totals {}
pub var caption = ""
pub var legend: List<Entry> = []
pub var callouts: List<Callout> = []
pub var can_undo = false

var screen: HTMLCanvasElement? = none
var wants_download = false

pub fn attach(canvas: HTMLCanvasElement) { @screen = canvas }

pub fn download() { @wants_download = true }

pub fn name_field(number: Number) -> HtmlName { "label-{number}" }

pub fn move_lens(motion: Motion) { @lens.follow(motion) }

pub fn zoom(scale: F64) { @lens.zoom_about_middle(scale) }

// Adding up the figures takes a while, so a growing tree only has that done this often.
const seconds_between_reports = 0.15

// The world outlasts the GPU, so that nobody's painting is lost with it.
task play {
  run while @screen is some(canvas)

  var world = await keeper.open(), picture: Picture? = none
  var reported = -1, report_due = 0.0, last_frame = await serve_until_frame(edit world)
  loop {
    now = await serve_until_frame(edit world)

    // A hidden tab gets no frames, so the gap is limited.
    seconds = min(now - last_frame, 100.0) / 1000.0
    last_frame = now
    if gpu_search.state == :found { world.step(seconds) }
    if world.revision != reported and (world.time >= report_due or gpu_search.state != :found) {
      (reported, report_due) = (world.revision, world.time + seconds_between_reports)
      publish(world)
    }

    if gpu_search.state != :found {
      picture = none
      continue
    }

    fit_to(canvas)
    follow_names(world)
    if picture is none { picture = Picture(world) }
    if edit picture is some(shown) {
      @glass = shown.draw(canvas, world, @lens, tools.held == :hunger)
    }
  }
}

live has_requests = inbox.is_ready or @wants_download or keeper.wants_record

// Returns the next frame's time. Requests don't wait for that, since a tab that has been hidden
// still has to keep its last change.
fn serve_until_frame(edit world: World) -> F64 {
  loop {
    pass_on_requests(edit world)
    frame = await race(
      () => some(await Window.next_frame()),
      () => {
        await until @has_requests
        none
      },
    )
    if frame is some(time) { return time }
  }
}

fn pass_on_requests(edit world: World) {
  for command in inbox.take_ready() {
    if gpu_search.state == :found or command is :hover(_) { pass_on(edit world, command) }
  }

  inbox.follow(world)
  if gpu_search.state == :missing {
    world.interrupt()
    follow_offer(world)
  }

  if replace(edit @wants_download, false) {
    drawing = svg.of(world.organ(), world.labels, name => lettering.width_of(name))
    Files.download(File([drawing], "arteries.svg"))
  }

  keeper.follow(world)
}

fn pass_on(edit world: World, command: Command) {
  labels = copy world.labels
  world.obey(command) catch failure {
    match failure {
      Refusal(refusal) => explain(refusal)
      InletRefusal(refusal) => explain_inlet(refusal)
    }
  }

  follow_offer(world)
  if world.labels == labels { return }

  // This doesn't wait for a frame, or a field would go back to its old name until then.
  publish(world)
  if command is :load(_) | :regrow(_) {
    toasts.show("The labels went with the old tree. Undo brings them back.")
  }
}

fn fit_to(canvas: HTMLCanvasElement) {
  graphics.resize_to_display(canvas)
  @lens.resize(canvas.client_width, canvas.client_height)
}

// Her count of changes and the scale of the whole sheet, when the names were last placed.
var placed_for: (Int, F32)? = none

// Growth never moves a name, so only a change of hers or of the window calls for this.
fn follow_names(world: World) {
  now = (world.edition.changes, @lens.widest_pixel())
  if replace(edit @placed_for, now) == now { return }

  // A name mustn't outlast its label while the others are being placed.
  labels = world.labels.all
  @callouts.retain(shown => labels.any(label => label.vessel == shown.label.vessel))
  if labels.is_empty() { return place_names.stop() }
  place_names(Job(world.settled().organ, labels, name => lettering.width_of(name)))
}

// Letters are at least this many pixels high, if they'll fit.
const least_pixels: F32 = 11

action place_names(job: Job) {
  restart if running

  // A window that's being dragged would otherwise start a worker at every frame.
  await sleep(50ms)

  // Doing this here would cost several frames.
  least_em = least_pixels * @lens.widest_pixel()
  @callouts = await worker.run(() => job.arrange(whole_sheet, least_em))
    else job.arrange(whole_sheet, least_em)
}

fn publish(world: World) {
  @totals = report.totals(world.organ())
  @caption = report.caption(world)
  @legend = report.legend(world)
  @can_undo = world.can_undo()
}

fn explain_inlet(refusal: InletRefusal) {
  match refusal {
    :no_tissue => toasts.show("An inlet has to be on the sheet, and near some tissue.")
    :in_the_way => toasts.show("Another inlet is in the way.")
  }
}

fn explain(refusal: Refusal) {
  match refusal {
    :too_many_labels => toasts.show("A plate can have twelve labels.")
    :already_labeled(number) => Window.focus(name_field(number))
    :not_on_offer => toasts.show("That offer has been withdrawn.")
  }
}

var offers_shown = 0

// The offer's message shows while the world has one, and its time starts whenever one is made.
fn follow_offer(world: World) {
  change = world.offer else return show_offer.stop()
  if replace(edit @offers_shown, world.offers_made) != world.offers_made { show_offer(change) }
}

action show_offer(change: Change) {
  restart if running

  (reason, button) = words_for(change)
  is_taken = await toasts.show_with_button(reason, button)
  inbox.send(if is_taken { :regrow(change) } else { :decline(change) })
}

table words_for(change: Change) -> (Str, Str) {
  :add_inlet(_)    => ("Other vessels got there first.", "Regrow with this inlet")
  :remove_inlet(_) => ("There's an inlet here.", "Regrow without it")
  :erase(_)        => ("Vessels already hold that tissue.", "Erase and regrow")
  :tone_down(_, _) => ("Vessels feed that tissue, and can't get thinner.", "Tone down and regrow")
}
