// Finds a GPU to draw with, and finds another if that's lost.
import gpu

// It stays `missing` while later tries are made, so that the page's notice doesn't flicker.
pub type State = looking | found | missing

pub var state = State.looking

// A browser may take its GPU away, as after a long sleep, and then have none for a while.
task find_gpu {
  loop {
    @state = if await gpu.start() { :found } else { :missing }
    if @state == :found {
      await gpu.lost()
      @state = :looking
    }

    await sleep(2s)
  }
}
