// Which cell the pointer chooses.
import shading { Vec2 }
import ../paint/lens { Lens }
import ../river/valley { cell_under }
import ../rules/grid { Cell }

// `at` is the place in the valley that's under it, and `pixel` is a pixel's width in cells.
pub data Pointer { at: Vec2, lens: Lens, pixel: F32 }

pub fn Pointer.cell_for_posts(self, posts: [Cell]) -> Cell? { cell_under(@at) }
