// Draws a world. A Picture only holds copies, so a new one can be made if the GPU is lost.
import browser
import gpu
import graphics { Frame, RenderPass, Texture }
import shading { Rgb, rgb }
import ../lens { Lens }
import ../mosaic
import ../world { World }
import ./dye
import ./magnifier { Magnifier }
import ./paper
import ./scene { Scene }
import ./sketches { Sketch }
import ./tissue
import ./vessels { Tube }

// Copying a large tree takes most of a frame, so the larger it is, the less often that's done.
const segments_copied_a_second = 700_000.0

// It shows this `revision` of the world, and isn't brought up to date before the time
// `rests_until`.
pub type Picture {
  revision: Int,
  rests_until: F64,
  cells: gpu.Buffer<u32>,
  tubes: gpu.Buffer<Tube>,
  inlets: gpu.Buffer<Tube>,
  upstream: gpu.Buffer<Tube>,
  sketches: gpu.Buffer<Sketch>,
}

pub fn Picture.new(world: World) -> Picture {
  var tubes = vessels.tubes(world.organ(), world.growth.timeline, world.atlas())
  var upstream = List<Tube>()
  if world.touched is some(touched) {
    dye.inject(edit tubes, world.organ(), touched)
    upstream = dye.upstream(tubes, world.organ(), touched.vessel)
  }

  Picture {
    revision: world.revision,
    rests_until: world.time + F64(tubes.size) / segments_copied_a_second,
    cells: gpu.Buffer.of(tissue.pack(world.organ())),
    tubes: gpu.Buffer.of(tubes),
    inlets: gpu.Buffer.of(tubes.filter(tube => tube.moments.distance == 0)),
    upstream: gpu.Buffer.of(upstream),
    sketches: gpu.Buffer.of(world.growth.showings.flat_map(showing => sketches.of(showing))),
  }
}

// Returns the magnifying glass, if it drew one.
pub fn Picture.draw(
  edit self,
  canvas: HTMLCanvasElement,
  world: World,
  lens: Lens,
  stresses_hunger: Bool,
) -> Magnifier? {
  if @revision != world.revision and world.time >= @rests_until { self = Picture(world) }

  var frame = Frame(canvas)
  camera = lens.camera()
  scene = Scene {
    camera,
    pixel: camera.size.y / F32(frame.height),
    point: lens.pixel(),
    time: F32(world.time),
    stresses_hunger,
  }

  wash = tissue.wash(edit frame, @cells)
  layers = @layers(edit frame, wash, scene)
  if world.pace() == :study
      and world.growth.showings.last() is some(showing)
      and magnifier.over(showing, scene) is some(glass) {
    enlarged = @enlarge(edit frame, wash, glass.inside)
    frame.render_to_screen(shading.white, (edit pass) => {
      @paint(edit pass, layers, scene)
      hold_glass(edit pass, glass, enlarged, scene)
    })

    glass
  } else {
    frame.render_to_screen(shading.white, (edit pass) => @paint(edit pass, layers, scene))
    none
  }
}

// What has to be drawn before a scene can be painted.
data Layers { wash: Texture, shadows: Texture, vessels: Texture }

fn Picture.layers(self, edit frame: Frame, wash: Texture, scene: Scene) -> Layers {
  (width, height) = scene.resolution()

  // Shadows are soft, so half as many pixels each way will do.
  shadows = frame.render_to_texture(
    (width + 1) / 2,
    (height + 1) / 2,
    shading.transparent,
    (edit pass) => {
      pass.camera = scene.camera
      pass.draw_quads(
        @tubes,
        :max,
        tube => tube.shadow_quad(scene),
        (pixel, tube) => shading.gray(tube.shadow_at(pixel.position_2d(), scene)).opaque(),
      )
    },
  )

  layer = frame.render_to_texture(width, height, shading.transparent, (edit pass) => {
    pass.camera = scene.camera
    pass.draw_quads(
      @tubes,
      :max,
      tube => tube.quad(scene),
      (pixel, tube) => tube.layer_at(pixel.position_2d(), scene),
    )
  })

  Layers { wash, shadows, vessels: layer }
}

fn Picture.paint(self, edit pass: RenderPass, layers: Layers, scene: Scene) {
  pass.camera = scene.camera
  pass.fill(pixel => {
    at = pixel.position_2d()
    shade = shading.white.mix(rgb(0.55, 0.3, 0.33), layers.shadows.sample(pixel.uv).r * 0.6)
    vessel = layers.vessels.sample(pixel.uv)
    (@ground_at(at, layers.wash, scene) * shade).mix(vessels.color(vessel), vessel.a)
      * paper.grain(at)
  })

  @annotate(edit pass, scene)
}

fn Picture.annotate(self, edit pass: RenderPass, scene: Scene) {
  pass.draw_quads(
    @upstream,
    :alpha,
    tube => tube.quad(scene),
    (pixel, tube) => dye.thread_at(tube, pixel.position_2d(), scene),
  )
  pass.draw_quads(
    @inlets,
    :alpha,
    tube => tube.mouth_quad(),
    (pixel, tube) => tube.mouth_at(pixel.uv, scene),
  )
  pass.draw_quads(
    @sketches,
    :alpha,
    sketch => sketch.quad(scene),
    (pixel, sketch) => sketch.color_at(pixel.position_2d(), scene),
  )
}

fn Picture.enlarge(self, edit frame: Frame, wash: Texture, scene: Scene) -> Texture {
  layers = @layers(edit frame, wash, scene)
  (width, height) = scene.resolution()
  frame.render_to_texture(
    width,
    height,
    shading.transparent,
    (edit pass) => @paint(edit pass, layers, scene),
  )
}

fn hold_glass(edit pass: RenderPass, glass: Magnifier, enlarged: Texture, scene: Scene) {
  pass.draw_quads(
    gpu.Buffer.of([glass]),
    :alpha,
    held => held.quad(),
    (pixel, held) => {
      at = pixel.position_2d()
      held.color_at(at, enlarged.sample(held.uv(at)).rgb(), scene)
    },
  )
}

// All that's under the vessels: the paper, the tissue and the line that's inked round it.
fn Picture.ground_at(self, at: shading.Vec2, wash: Texture, scene: Scene) -> Rgb {
  bare = paper.color_at(at, wash, scene)
  blurred = wash.sample(at / mosaic.size)
  outside = max(tissue.distance_outside(at, @cells, wash), paper.distance_off(at))
  if outside > 1.5 { return bare }

  flesh = tissue.color_at(at, tissue.spot_at(@cells, at), blurred, @tubes, scene)
    * tissue.modelling(at, wash)
  nib = 0.08 + shading.noise(at * 0.11) * 0.16
  bare
    .mix(flesh, scene.coverage(outside))
    .mix(paper.ink, scene.coverage(outside.abs() - nib) * 0.85)
}
