// Small things, such as the digger and the houses, are built up from flat shapes like a paper
// collage. Places here are in the picture, and later shapes cover earlier ones.
import shading { Quad, Rgb, Rgba, Vec2, abs, mix, rgb, saturate, smoothstep, vec2 }
import ./scene { Scene }

const shade = rgb(0.01, 0.025, 0.07)

// A stroke whose width changes evenly along it. Its color is premultiplied, so with no alpha it
// adds light.
pub data Shape {
  from: Vec2,
  to: Vec2,
  width: F32,
  end_width: F32,
  is_round: Bool,
  blur: F32 = 0,
  color: Rgba,
}

fn Shape.axis(self) -> Vec2 { (@to - @from + vec2(0.0001, 0)).normalize_or_zero() }

pub fn Shape.quad(self, scene: Scene) -> Quad {
  radius = max(@width, @end_width) / 2 + @blur + scene.pixel
  Quad {
    center: @from.mix(@to, 0.5),
    across: @axis() * ((@to - @from).length() / 2 + radius),
    down: @axis().perpendicular() * radius,
  }
}

pub fn Shape.color_at(self, at: Vec2, scene: Scene) -> Rgba {
  length = max((@to - @from).length(), 0.001)
  (along, aside) = ((at - @from).dot(@axis()), abs((at - @from).cross(@axis())))
  (radius, past_end) =
    (mix(@width, @end_width, saturate(along / length)) / 2, max(-along, along - length))
  outside = if @is_round {
    vec2(max(past_end, 0), aside).length() - radius
  } else {
    max(aside - radius, past_end)
  }

  softness = @blur + scene.pixel * 0.7
  @color * smoothstep(softness, -softness, outside)
}

pub type Sketch { pub readonly scene: Scene, pub readonly shapes: List<Shape> = [] }

pub fn Sketch.new(scene: Scene) -> Sketch { Sketch { scene } }

// Takes a place or a direction from the valley to the picture.
pub fn Sketch.place(self, at: Vec2) -> Vec2 { @scene.lens.turn(at) }

fn Sketch.lit(self, color: Rgb) -> Rgba { (color * @scene.light(1)).opaque() }

// A stroke with square ends, which is a triangle if it narrows to nothing.
pub fn Sketch.wedge(edit self, from: Vec2, to: Vec2, width: F32, end_width: F32, color: Rgb) {
  @shapes.push(Shape { from, to, width, end_width, is_round: false, color: @lit(color) })
}

pub fn Sketch.block(edit self, from: Vec2, to: Vec2, width: F32, color: Rgb) {
  @wedge(from, to, width, width, color)
}

pub fn Sketch.line(edit self, from: Vec2, to: Vec2, width: F32, color: Rgb) {
  @stroke(from, to, width, @lit(color))
}

pub fn Sketch.dot(edit self, at: Vec2, width: F32, color: Rgb) { @line(at, at, width, color) }

// A line that looks the same by day and by night.
pub fn Sketch.stroke(edit self, from: Vec2, to: Vec2, width: F32, color: Rgba, blur: F32 = 0) {
  @shapes.push(Shape { from, to, width, end_width: width, is_round: true, blur, color })
}

// A stroke with round ends, whose width changes along it.
pub fn Sketch.taper(edit self, from: Vec2, to: Vec2, width: F32, end_width: F32, color: Rgba) {
  @shapes.push(Shape { from, to, width, end_width, is_round: true, color })
}

pub fn Sketch.puff(edit self, at: Vec2, width: F32, color: Rgb, opacity: F32) {
  @stroke(at, at, width, @lit(color) * opacity, blur: width * 0.4)
}

pub fn Sketch.glow(edit self, at: Vec2, width: F32, light: Rgb) {
  @stroke(at, at, 0, (light * 2).with_alpha(0), blur: width / 2)
}

// The shadow of something that stands here.
pub fn Sketch.shadow(edit self, foot: Vec2, width: F32, height: F32) {
  @stroke(
    foot,
    foot + @scene.shadow * height,
    width,
    shade.opaque() * 0.4,
    blur: 0.05 + width * 0.12,
  )
}

pub fn up(cells: F32) -> Vec2 { vec2(0, -cells) }
