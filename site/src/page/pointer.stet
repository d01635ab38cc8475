// Which cell the pointer chooses.
import shading { Vec2 }
import ../paint/lens { Lens }
import ../paint/works
import ../river/valley { cell_under, center_of }
import ../rules/grid { Cell }

// `at` is the place in the valley that's under it, and `pixel` is a pixel's width in cells.
pub data Pointer { at: Vec2, lens: Lens, pixel: F32 }

// A post stands up out of its cell, so any part of it chooses that cell, out to the pixel that its
// edge fades over. Where one post covers another's foot, the foot wins.
pub fn Pointer.cell_for_posts(self, posts: [Cell]) -> Cell? {
  touched = posts.filter(post => works.gap_to_post(@lens.turn(@at - center_of(post))) <= @pixel)
  touched.min_by(post => (@at - center_of(post)).length()) else cell_under(@at)
}
