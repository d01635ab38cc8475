// Which jam, if any, is holding a flood on a village.
import ../river/jams { Site }
import ../river/villages { Village }
import ../river/world { World }
import ../rules/grid { column_of }
import ./levels { is_high }

// A jam that holds back no more than this many millimeters isn't blamed for a flood.
const harmless_head = 150

// A jam can back the river up this far, and spill it over the meadows to this far downstream.
const backwater_columns = 30
const spill_columns = 14

// A jam's head takes in that of any jam just above it. So of those that hold back most of the
// water, the one that's farthest upstream gets the blame. It keeps it until it falls or is outdone.
// `was` is the one that had it a step ago.
pub fn jam_to_blame(village: Village, world: World, was: Site?) -> Site? {
  dams = dams_near(village, world)
  mark = max((try dams.map(dam => dam.head).max()) * 2 / 3, harmless_head)
  high = dams.filter(dam => is_high(dam.head, mark, was == dam.site))
  suspects = if high.is_empty() { dams } else { high }
  if suspects.any(dam => was == dam.site) { return was }
  high.min_by(dam => dam.column)?.site
}

data Dam { site: Site, column: Int, head: Int }

fn dams_near(village: Village, world: World) -> List<Dam> {
  dams = world.ice.arches.map(arch => Dam {
    site: jams.site_of(arch, world.ice),
    column: column_of(arch.keystone),
    head: jams.head(arch, world.water, world.valley),
  })

  dams.filter(
    dam => village.houses()
      .any(home => -backwater_columns <= column_of(home.cell) - dam.column <= spill_columns)
  )
}
