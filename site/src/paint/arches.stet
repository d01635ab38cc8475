// The lines of force that run along each arch. They go from blue through orange to red as it nears
// bursting, and the knot in a cell grows with the number of arches that share it.
import shading { Quad, Rgb, Rgba, Vec2, exp, random, rgb, saturate, sin, smoothstep, vec2, white }
import ../river/jams
import ../river/valley { center_of }
import ../river/world { World }
import ../rules/grid { Cell }
import ./scene { Scene }

// A link of no length is the knot in a cell.
pub data Link { from: Vec2, to: Vec2, radius: F32, strain: F32 }

// Each joint is a little off its cell's center, so that the chain looks like a crack.
fn joint(cell: Cell, scene: Scene) -> Vec2 {
  scene.lens.turn(center_of(cell) + (vec2(random(cell), random(-cell)) - 0.5) * 0.45)
}

pub fn links(world: World, scene: Scene) -> List<Link> {
  var lines = List<Link>(), knots = List<Link>()
  for arch in world.ice.arches {
    strain = world.strain(arch)
    var from = joint(arch.from, scene)
    for cell in arch.chain + [arch.to] {
      to = joint(cell, scene)
      kink = from.mix(to, 0.5) + (to - from).perpendicular() * (random(cell + 1) - 0.5) * 0.35
      lines.push(Link { from, to: kink, radius: 0.06, strain })
      lines.push(Link { from: kink, to, radius: 0.06, strain })
      sharers = jams.arches_through(cell, world.ice)
      knots.push(Link { from: to, to, radius: 0.07 + F32(sharers) * 0.09, strain })

      from = to
    }
  }

  lines + knots
}

pub fn Link.quad(self) -> Quad { Quad.square(@from.mix(@to, 0.5), 2) }

fn Link.outside(self, at: Vec2) -> F32 {
  span = @to - @from
  along = saturate((at - @from).dot(span) / max(span.length_squared(), 0.001))
  (at - @from.mix(@to, along)).length() - @radius
}

fn Link.hue(self) -> Rgb {
  rgb(0.02, 0.35, 1)
    .mix(rgb(1, 0.36, 0.01), smoothstep(0.36, 0.42, @strain))
    .mix(rgb(1, 0.06, 0.03), smoothstep(0.6, 0.85, @strain))
}

// A dark border lets the line be seen against white ice.
pub fn Link.border_at(self, at: Vec2, scene: Scene) -> Rgba {
  (@hue() * 0.06).with_alpha(scene.cover(@outside(at) - 0.065))
}

pub fn Link.color_at(self, at: Vec2, scene: Scene) -> Rgba {
  throb = 0.5 + 0.5 * sin(scene.time * 5 - (at.x + at.y) * 0.9)
  core = smoothstep(0, -0.3, @outside(at))
  @hue().mix(white, throb * 0.08 + core * 0.35).with_alpha(scene.cover(@outside(at)))
}
