// The villagers and their sheep. They potter about, and keep out of the water. When the bend jams,
// the curious climb the crag to watch.
import math { tau }
import random { Rng }
import shading { Vec2, direction, sign, vec2 }
import ../rules/water { Water }
import ./course
import ./current { step_seconds }
import ./valley { cell_under }
import ./villages

pub const lookout = vec2(44.3, 25.2)

// `pace` is in cells a second, and `range` is how many cells it strays from home.
pub table Kind | pace: F32 | range: F32 {
  sheep        | 0.45      | 4.5
  villager     | 0.9       | 5
  onlooker     | 1.7       | 2
}

// `velocity` is zero while it's standing still.
pub data Walker { kind: Kind, home: Vec2, at: Vec2, goal: Vec2, velocity: Vec2 = Vec2.zero() }

pub type Folk { pub readonly walkers: List<Walker> = [], rng: Rng }

pub fn Folk.new() -> Folk {
  var folk = Folk { rng: random.new(1) }
  folk.add(9, :sheep, vec2(25, 32))
  folk.add(11, :sheep, vec2(59, 32.5))
  folk.add(6, :villager, vec2(21, 11))
  folk.add(6, :villager, vec2(75, 18))
  folk.add(7, :onlooker, vec2(40.5, 16))
  folk
}

fn Folk.add(edit self, count: Int, kind: Kind, home: Vec2) {
  for _ in 0..count {
    at = somewhere_near(home, kind.range * 0.8, edit @rng)
    @walkers.push(Walker { kind, home, at, goal: at })
  }
}

fn somewhere_near(place: Vec2, range: F32, edit rng: Rng) -> Vec2 {
  villages.clear_of_houses(
    place + direction(F32(rng.float() * tau)) * (F32(rng.float().sqrt()) * range)
  )
}

pub fn Folk.step(edit self, water: Water, is_jammed: Bool) {
  for edit walker in @walkers {
    if @rng.chance(0.006) {
      haunt = if walker.kind == :onlooker and is_jammed { lookout } else { walker.home }
      walker.goal = somewhere_near(haunt, walker.kind.range, edit @rng)
    }

    walker.velocity = walker.next_velocity(water)
    if walker.velocity != Vec2.zero() {
      walker.at = villages.clear_of_houses(walker.at + walker.velocity * step_seconds)
    }
  }
}

fn Walker.next_velocity(self, water: Water) -> Vec2 {
  inland = vec2(0, sign(@at.y - course.middle(@at.x).y))
  if is_wet(@at, water) or is_wet(@at - inland * 0.8, water) { return inland * 2.2 }

  ahead = (@goal - @at).normalize_or_zero()
  is_barred = is_wet(@at + ahead, water) or is_wet(@at + ahead * 0.3 - inland * 1.3, water)
  if is_barred or (@goal - @at).length() < 0.2 { Vec2.zero() } else { ahead * @kind.pace }
}

pub fn is_wet(at: Vec2, water: Water) -> Bool {
  cell_under(at) is some(cell) and water.depths[cell] > 10
}
