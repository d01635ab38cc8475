import shading { vec2 }
import ../paint/scene { Scene }
import ../paint/sketch { Shape, Sketch }
import ../paint/works
import ../river/season { Season }
import ../river/valley
import ../rules/footings { post_count }

// A post's solid shapes, as the painter draws them. The first is its foot.
fn shapes_of(post: Cell, scene: Scene) -> List<Shape> {
  var sketch = Sketch(scene)
  works.add_post(edit sketch, post)
  sketch.shapes.filter(shape => shape.blur == 0)
}

// The posts stand in a square of three cells by three, so that they often overlap.
type Spot = Int where 0 <= it < 9
type Spots = List<Spot> where 1 <= it.size <= post_count

fn check_picture(spots: [Spot], lens: Lens, pixel: F32) {
  posts = spots.map(spot => Cell((20 + spot / 3) * grid.columns + 60 + spot % 3))
  scene = Scene(lens, pixel, Season(0), 0)
  drawn = posts.map(post => (post, shapes_of(post, scene)))

  // A post that's about a pixel from the pointer may be chosen too.
  blurred = Scene { ..scene, pixel: pixel * 2 }
  for k in 0..60 * 60 {
    at = vec2(58.01 + F32(k % 60) * 0.093, 18.01 + F32(k / 60) * 0.093)
    chosen = Pointer { at, lens, pixel }.cell_for_posts(posts)
    var is_on_a_post = false, near = List<Cell?>()
    for (post, shapes) in drawn {
      if shapes.any(shape => shape.color_at(lens.turn(at), scene).a > 0) { is_on_a_post = true }
      if shapes.any(shape => shape.color_at(lens.turn(at), blurred).a > 0) { near.push(post) }
      if shapes[0].color_at(lens.turn(at), scene).a > 0.5 { expect chosen == post }
    }

    expect near.has(chosen) or (not is_on_a_post and chosen == valley.cell_under(at))
  }
}

test "the pointer chooses a post wherever one is drawn, a foot before a top, and else its cell" (
  spots: Spots,
) {
  set_time_limit(2m)
  check_picture(spots, Lens(each(1.6, 0.6)), each(1.0 / 8, 1.0 / 64))
}

test "the pointer tells apart posts that stand in a row, whichever way the picture is turned" {
  check_picture([4, 1, 7, 3, 5], Lens(each(1.6, 0.6)), each(1.0 / 8, 1.0 / 16, 1.0 / 64))
}
