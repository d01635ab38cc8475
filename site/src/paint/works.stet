// The player's things: the digger, the posts and the marks that show where they'll go.
import math { tau }
import shading { Rgba, Vec2, direction, fract, random, rgb, rgba, sin, vec2, white }
import ../river/chains { widest_gap }
import ../river/digger { Digger }
import ../river/valley { center_of }
import ../rules/grid { Cell }
import ./sketch { Sketch, up }

const yellow = rgb(0.95, 0.55, 0.02)
const iron = rgb(0.03, 0.032, 0.04)
const timber = rgb(0.16, 0.08, 0.035)
const signal_red = rgb(0.85, 0.05, 0.02)

// A post's measurements, in cells.
const post_height: F32 = 1.1
const foot_width: F32 = 0.95
const shaft_width: F32 = 0.56
const cap_width: F32 = 0.6

pub fn add_post(edit sketch: Sketch, cell: Cell) {
  foot = sketch.place(center_of(cell))
  top = foot + up(post_height)
  sketch.shadow(foot, 0.8, 1.2)
  sketch.dot(foot, foot_width, iron)
  sketch.line(foot, top, shaft_width - 0.01, timber)
  sketch.line(foot + up(0.75), top, shaft_width, white)
  sketch.dot(top, cap_width, signal_red)
  sketch.glow(top, 2, signal_red * sketch.scene.night * 0.6)
}

// How far outside a post a place in the picture is, given the way to it from the post's foot.
pub fn gap_to_post(way: Vec2) -> F32 {
  foot = way.length() - foot_width / 2
  shaft = (way - up((-way.y).clamp(0, post_height))).length() - shaft_width / 2
  cap = (way - up(post_height)).length() - cap_width / 2
  min(foot, min(shaft, cap))
}

// Where the bucket is in the picture. It shakes while it's hacking.
pub fn bucket_place(sketch: Sketch, digger: Digger) -> Vec2 {
  shake = if digger.hacked > 0 {
    up(0.15 + sin(sketch.scene.time * 22) * 0.15)
  } else {
    Vec2.zero()
  }

  sketch.place(digger.at + digger.bucket) + shake
}

// The water churns around the digger while it's afloat.
pub fn add_wash(edit sketch: Sketch, digger: Digger) {
  for k in 0..30 {
    age = fract(sketch.scene.time * 0.7 + random(k))
    sketch.puff(
      sketch.place(digger.at) + direction(F32(k) * 2.4) * (1.2 + age * 0.8),
      0.5,
      white,
      (1 - age) * 0.4,
    )
  }
}

pub fn add_digger(edit sketch: Sketch, digger: Digger) {
  (at, ahead) = (sketch.place(digger.at), sketch.place(digger.heading))
  sketch.shadow(at, 2.5, 0.6)
  add_track(edit sketch, at + ahead.perpendicular() * 0.8, ahead)
  add_track(edit sketch, at - ahead.perpendicular() * 0.8, ahead)

  (deck, bucket) = (at + up(0.3), bucket_place(sketch, digger))
  facing = (bucket - at).normalize_or_zero()
  cab = deck + facing.perpendicular() * 0.25 + up(0.2)
  sketch.block(at - facing * 1.05, at + facing * 0.75, 1.45, yellow * 0.4)
  sketch.block(deck - facing * 1.05, deck + facing * 0.75, 1.45, yellow)
  sketch.block(deck - facing * 0.9, deck - facing * 0.6, 1, yellow * 0.25)
  sketch.block(cab, cab + facing * 0.72, 0.8, rgb(0.03, 0.12, 0.2))
  sketch.block(
    cab - facing * 0.2 + up(0.1),
    cab + facing * 0.45 + up(0.1),
    0.8,
    yellow.mix(white, 0.3),
  )
  add_arm(edit sketch, deck - facing.perpendicular() * 0.35, bucket)
  sketch.glow(cab, 1.6, rgb(1, 0.3, 0) * max(sin(sketch.scene.time * 7), 0) * 0.5)
  sketch.glow(at + facing * 1.6, 9, rgb(0.16, 0.12, 0.05) * sketch.scene.night)
  if digger.hacked > 0 { add_chips(edit sketch, bucket) }
}

// The treads stay where they are on the ground as the digger rolls along.
fn add_track(edit sketch: Sketch, at: Vec2, ahead: Vec2) {
  sketch.line(at - ahead, at + ahead, 0.62, iron)
  for k in 0..6 {
    tread = at + ahead * ((F32(k) - 3 + fract(at.dot(ahead) * -2.8)) / 2.8)
    sketch.block(tread, tread + ahead * 0.1, 0.5, iron * 5)
  }
}

fn add_arm(edit sketch: Sketch, shoulder: Vec2, bucket: Vec2) {
  elbow = shoulder.mix(bucket, 0.55) + up(1.2)
  sketch.line(shoulder, elbow, 0.52, iron)
  sketch.line(elbow, bucket + up(0.3), 0.42, iron)
  sketch.line(shoulder, elbow, 0.38, yellow)
  sketch.line(elbow, bucket + up(0.3), 0.27, yellow * 0.8)
  sketch.dot(elbow, 0.2, iron)
  sketch.wedge(bucket + up(0.4), bucket + up(-0.3), 0.6, 0.95, iron * 2)
}

fn add_chips(edit sketch: Sketch, at: Vec2) {
  for k in 0..12 {
    age = fract(sketch.scene.time * 1.7 + random(k))
    sketch.dot(
      at + direction(F32(k) * 2.4) * age * 1.5 + up(age * (1 - age) * 5),
      0.3 * (1 - age),
      white,
    )
  }
}

// A square around a cell, with a dark edge so that it shows on ice too.
pub fn add_frame(edit sketch: Sketch, cell: Cell, color: Rgba) {
  at = sketch.place(center_of(cell))
  add_square(edit sketch, at, 0.26, iron.opaque())
  add_square(edit sketch, at, 0.13, color)
}

fn add_square(edit sketch: Sketch, at: Vec2, width: F32, color: Rgba) {
  var corner = vec2(0.6, 0.6)
  for _ in 0..4 {
    sketch.stroke(at + corner, at + corner.perpendicular(), width, color)
    corner = corner.perpendicular()
  }
}

// A dotted circle shows how far an arch could reach from a post in this cell.
pub fn add_reach(edit sketch: Sketch, cell: Cell) {
  for k in 0..48 {
    at = sketch.place(center_of(cell)) + direction(F32(k) / 48 * tau) * (widest_gap - 0.5)
    sketch.stroke(at, at, 0.2, rgba(1, 0.3, 0.15, 1))
  }
}
