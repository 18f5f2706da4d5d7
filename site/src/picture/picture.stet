// Draws a world. A Picture only holds copies, so a new one can be made if the GPU is lost.
import browser
import gpu
import graphics { Frame, Texture }
import shading { Rgb, rgb }
import ../lens { Lens }
import ../mosaic
import ../world { World }
import ./dye
import ./paper
import ./scene { Scene }
import ./sketches { Sketch }
import ./tissue
import ./vessels { Tube }

pub type Picture {
  revision: Int,
  cells: gpu.Buffer<u32>,
  tubes: gpu.Buffer<Tube>,
  inlets: gpu.Buffer<Tube>,
  upstream: gpu.Buffer<Tube>,
  sketches: gpu.Buffer<Sketch>,
}

pub fn Picture.new(world: World) -> Picture {
  var tubes = vessels.tubes(world.organ(), world.growth.timeline), upstream = List<Tube>()
  if world.touched is some(touched) {
    dye.inject(edit tubes, world.organ(), touched)
    upstream = dye.upstream(tubes, world.organ(), touched.vessel)
  }

  Picture {
    revision: world.revision,
    cells: gpu.Buffer.of(tissue.pack(world.organ())),
    tubes: gpu.Buffer.of(tubes),
    inlets: gpu.Buffer.of(tubes.filter(tube => tube.moments.distance == 0)),
    upstream: gpu.Buffer.of(upstream),
    sketches: gpu.Buffer.of(world.growth.showings.flat_map(showing => sketches.of(showing))),
  }
}

pub fn Picture.draw(edit self, canvas: HTMLCanvasElement, world: World, lens: Lens) {
  if @revision != world.revision { self = Picture(world) }

  var frame = Frame(canvas)
  camera = lens.camera()
  scene = Scene {
    camera,
    pixel: camera.size.y / F32(frame.height),
    point: lens.pixel(),
    time: F32(world.time),
  }

  wash = tissue.wash(edit frame, @cells)
  shadows = @shadow_layer(edit frame, scene)
  layer = @vessel_layer(edit frame, scene)
  frame.render_to_screen(shading.white, (edit pass) => {
    pass.camera = camera
    pass.fill(pixel => {
      at = pixel.position_2d()
      shade = shading.white.mix(rgb(0.55, 0.3, 0.33), shadows.sample(pixel.uv).r * 0.6)
      vessel = layer.sample(pixel.uv)
      (@ground_at(at, wash, scene) * shade).mix(vessels.color(vessel), vessel.a) * paper.grain(at)
    })

    pass.draw_quads(
      @upstream,
      :alpha,
      tube => tube.quad(scene),
      (pixel, tube) => dye.thread_at(tube, pixel.position_2d(), scene),
    )
    pass.draw_quads(
      @inlets,
      :alpha,
      tube => tube.mouth_quad(),
      (pixel, tube) => tube.mouth_at(pixel.uv, scene),
    )
    pass.draw_quads(
      @sketches,
      :alpha,
      sketch => sketch.quad(scene),
      (pixel, sketch) => sketch.color_at(pixel.position_2d(), scene),
    )
  })
}

fn Picture.vessel_layer(self, edit frame: Frame, scene: Scene) -> Texture {
  frame.render_to_texture(frame.width, frame.height, shading.transparent, (edit pass) => {
    pass.camera = scene.camera
    pass.draw_quads(
      @tubes,
      :max,
      tube => tube.quad(scene),
      (pixel, tube) => tube.layer_at(pixel.position_2d(), scene),
    )
  })
}

// Shadows are soft, so half as many pixels each way will do.
fn Picture.shadow_layer(self, edit frame: Frame, scene: Scene) -> Texture {
  frame.render_to_texture(
    (frame.width + 1) / 2,
    (frame.height + 1) / 2,
    shading.transparent,
    (edit pass) => {
      pass.camera = scene.camera
      pass.draw_quads(
        @tubes,
        :max,
        tube => tube.shadow_quad(scene),
        (pixel, tube) => shading.gray(tube.shadow_at(pixel.position_2d(), scene)).opaque(),
      )
    },
  )
}

// All that's under the vessels: the paper, the tissue and the line that's inked round it.
fn Picture.ground_at(self, at: shading.Vec2, wash: Texture, scene: Scene) -> Rgb {
  bare = paper.color_at(at, wash, scene)
  blurred = wash.sample(at / mosaic.size)

  // The wash falls by about 0.26 for each cell, where it crosses the outline.
  outside = max((0.5 - blurred.r) / 0.26, paper.distance_off(at))
  if outside > 1.5 { return bare }

  flesh = tissue.color_at(at, tissue.spot_at(@cells, at), blurred, @tubes, scene)
    * tissue.modelling(at, wash)
  nib = 0.08 + shading.noise(at * 0.11) * 0.16
  bare
    .mix(flesh, scene.coverage(outside))
    .mix(paper.ink, scene.coverage(outside.abs() - nib) * 0.85)
}
