// Saves the organ as an SVG when she asks.
import browser
import ./naming/lettering
import ./svg
import ./world { World }

// While this is true, a download is waiting for a call of `follow`.
pub var is_wanted = false

pub fn request() { @is_wanted = true }

pub fn follow(world: World) {
  if not replace(edit @is_wanted, false) { return }
  drawing = svg.of(world.organ(), world.labels, name => lettering.width_of(name))
  Files.download(File([drawing], "arteries.svg"))
}
