// Her commands, on their way from the controls to the world.
import ./gpu_search
import ./growth/growth { Pace, Pacing }
import ./world { Command, World }

var waiting: List<Command> = []

// They wait until it's known whether she'll see what they do.
pub live is_ready = gpu_search.state != :looking and not @waiting.is_empty()

pub fn send(command: Command) { @waiting.push(command) }

pub fn take_ready() -> List<Command> {
  if @is_ready { replace(edit @waiting, []) } else { [] }
}

// What the world had when no command was last waiting.
var worlds_pacing = Pacing {}

// A pace that's still waiting counts, so that its button shows as pressed and a second P undoes the
// first. If there turns out to be no GPU, it's dropped, and the world's pace shows again.
pub live pacing = pacing_after(@worlds_pacing, @waiting)

fn pacing_after(take chosen: Pacing, commands: [Command]) -> Pacing {
  for command in commands {
    if command is :set_pace(pace) { chosen.choose(pace) }
  }

  chosen
}

pub fn follow(world: World) {
  if @waiting.is_empty() { @worlds_pacing = world.pacing }
}

pub fn pause_or_resume() {
  send(:set_pace(if @pacing.is_paused { @pacing.running } else { :paused }))
}
