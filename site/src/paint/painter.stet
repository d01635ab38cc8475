// Draws the world, from the ground up.
import browser
import graphics { Frame }
import shading { black }
import ../river/current { step_seconds }
import ../river/world { World }
import ./land
import ./lens { Lens }
import ./maps { Maps }
import ./scene { Scene }
import ./stream

// It holds all that's kept on the GPU, so that the world outlasts the loss of one.
pub type Painter { maps: Maps }

pub fn Painter.new() -> Painter { Painter { maps: Maps() } }

pub fn Painter.draw(self, canvas: HTMLCanvasElement, world: World, lens: Lens) {
  @maps.update(world)
  frame = Frame.new(canvas)
  scene = Scene {
    lens,
    pixel: lens.camera.size.x / F32(frame.width),
    time: F32(world.steps) * step_seconds,
  }

  frame.render_to_screen(black, (edit pass) => {
    pass.camera = lens.camera
    pass.fill(pixel => {
      spot = @maps.spot(lens.turn(pixel.position_2d()))
      stream.over(land.color(spot, scene), spot, scene)
    })
  })
}
