// What the advice remembers of the water: whether it's high, whether a surge is on its way, and
// what's happening in each village.
import ../river/current
import ../river/jams
import ../river/villages { Village }
import ../river/world { World }
import ../rules/grid { column_of }
import ./floods { Watch }
import ./levels { is_high }
import ./lines { Line }

// Cutting a jam that holds back more than this many millimeters is likely to flood the lower
// village.
const dangerous_head = 800

// A surge is announced when the river below the bend is this many millimeters above its usual
// level.
pub const surge_stage = 230
pub const surge_column = 58

// The water ripples, so it takes less to keep each of these alarms going than to start it.
// `dam_column` is where the bend's jam stands, and `let_go_at` is the step when it let a surge go.
pub data Alarms {
  dam_column: Int? = none,
  let_go_at: Int? = none,
  is_dammed: Bool = false,
  is_surging: Bool = false,
  upper: Watch = Watch {},
  lower: Watch = Watch {},
}

pub fn Alarms.updated(self, world: World, shown: Line) -> Alarms {
  below_bend = current.stage(world.water, world.valley, surge_column)
  dam_column = jams.oldest_arch(:bend, world.ice).map(arch => column_of(arch.keystone))
  Alarms {
    dam_column,
    let_go_at: if dam_column is not none {
      none
    } else if @lets_surge_go(world, shown) {
      world.steps
    } else {
      @let_go_at
    },
    is_dammed: bend_head(world) is some(head) and is_high(head, dangerous_head, @is_dammed),
    is_surging: is_high(below_bend, surge_stage, @is_surging),
    upper: @upper.updated(:upper, world, shown),
    lower: @lower.updated(:lower, world, shown),
  }
}

pub fn Alarms.watch(self, village: Village) -> Watch {
  if village == :upper { @upper } else { @lower }
}

// Whether the jam that last stood in the bend held high water, and has no post below it. That
// announces a surge too, since the river below the bend can rise too late.
fn Alarms.lets_surge_go(self, world: World, shown: Line) -> Bool {
  column = @dam_column else return false
  was_high = @is_dammed or shown is :dammed | :jam_floods_upper
  was_high and world.ice.footings.posts.all(post => column_of(post) <= column)
}

pub fn Alarms.has_let_go_within(self, steps: Int, world: World) -> Bool {
  @let_go_at is some(step) and world.steps - step < steps
}

// How much higher the water stands above the bend's jam than below it, if it has one.
pub fn bend_head(world: World) -> Int? {
  jams.head(try jams.oldest_arch(:bend, world.ice), world.water, world.valley)
}
