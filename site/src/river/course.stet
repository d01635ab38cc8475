// The line that the river follows. Places are measured in cells, with x running east and y south.
import shading { Vec2, Vec3, saturate, vec3 }

// Each mark is a place in the middle of the river, and then half of the river's width there.
const marks: List<Vec3> = [
  vec3(-60, 20, 4.5),
  vec3(-2, 20, 4.5),
  vec3(6, 17.5, 4.6),
  vec3(13, 20.5, 5.6),
  vec3(22, 20.5, 5.6),
  vec3(28, 18.5, 4.4),
  vec3(34, 22, 4.2),
  vec3(37, 31, 4.2),
  vec3(42, 33.8, 2.6),
  vec3(47, 33.6, 2.5),
  vec3(52, 29, 3.8),
  vec3(55.5, 21.5, 4.5),
  vec3(63, 20.5, 4.8),
  vec3(70, 26.5, 4.6),
  vec3(80, 27, 4.5),
  vec3(150, 27, 4.5),
]

const line: List<Vec3> = cut_corners(cut_corners(cut_corners(marks)))

fn cut_corners(points: [Vec3]) -> List<Vec3> {
  var smoother = List<Vec3>()
  for k in 1..points.size {
    smoother.push(points[k - 1].mix(points[k], 0.25))
    smoother.push(points[k - 1].mix(points[k], 0.75))
  }

  smoother
}

// How far a place is from the river's edge. It's negative in the river.
pub fn inland(at: Vec2) -> F32 {
  var nearest: F32 = 1000
  for k in 1..line.size {
    (start, span) = (line[k - 1].xy(), (line[k] - line[k - 1]).xy())
    closest = line[k - 1].mix(line[k], saturate((at - start).dot(span) / span.length_squared()))
    nearest = min(nearest, (at - closest.xy()).length() - closest.z)
  }

  nearest
}

// The middle of the river, this far east.
pub fn middle(x: F32) -> Vec2 {
  k = line.partition_point(point => point.x < x).clamp(1, line.size - 1)
  line[k - 1].mix(line[k], (x - line[k - 1].x) / (line[k].x - line[k - 1].x)).xy()
}
