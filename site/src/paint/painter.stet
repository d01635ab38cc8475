// Draws the world, from the ground up.
import browser
import gpu
import graphics { Frame }
import shading { black }
import ../river/current { step_seconds }
import ../river/season { year_steps }
import ../river/world { World }
import ./arches
import ./floes
import ./land
import ./lens { Lens }
import ./maps { Maps }
import ./scene { Scene }
import ./stream

// It holds all that's kept on the GPU, so that the world outlasts the loss of one.
pub type Painter { maps: Maps }

pub fn Painter.new() -> Painter { Painter { maps: Maps() } }

// The picture is of the moment `lag` seconds before the world's latest step.
pub fn Painter.draw(self, canvas: HTMLCanvasElement, world: World, lens: Lens, lag: F32) {
  @maps.update(world)
  frame = Frame.new(canvas)

  // An F32 can't time an animation for hours on end, so its clock starts again every ten years.
  time = F32(world.steps % (10 * year_steps)) * step_seconds - lag
  scene = Scene(lens, lens.camera.size.x / F32(frame.width), world.season(), time)

  slabs = gpu.Buffer.of(floes.slabs(world.ice, lag, scene))
  links = gpu.Buffer.of(arches.links(world, scene))
  frame.render_to_screen(black, (edit pass) => {
    pass.camera = lens.camera
    pass.fill(pixel => {
      spot = @maps.spot(lens.turn(pixel.position_2d()))
      stream.over(land.color(spot, scene), spot, scene)
    })

    pass.draw_quads(
      slabs,
      :alpha,
      slab => slab.slush_quad(),
      (pixel, slab) => slab.slush_at(pixel.position_2d(), pixel.uv, scene),
    )
    pass.draw_quads(
      slabs,
      :premultiplied,
      slab => slab.quad(),
      (pixel, slab) => slab.color_at(pixel.position_2d(), scene),
    )
    pass.draw_quads(
      links,
      :alpha,
      link => link.quad(),
      (pixel, link) => link.border_at(pixel.position_2d(), scene),
    )
    pass.draw_quads(
      links,
      :alpha,
      link => link.quad(),
      (pixel, link) => link.color_at(pixel.position_2d(), scene),
    )
  })
}
