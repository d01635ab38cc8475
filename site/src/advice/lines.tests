import ../helpers/play { steps_in }
import ../river/current
import ../river/world { World }

// What a player should be able to see if a line is true. A flood has reached a village if its sign
// has next to nothing to spare. `high_water_seen` is the latest step when the bend held back high
// water.
pub fn is_true(line: Line, world: World, high_water_seen: Int?) -> Bool {
  sites = world.ice.arches.map(arch => jams.site_of(arch, world.ice))
  reached = Village.all.filter(
    village => villages.freeboard(village, world.water, world.valley, world.bags) <= 30
  )
  has_bags = not world.bags.laid.is_empty()
  match line {
    :jammed | :dammed => sites.has(:bend)
    :caught => sites.has(:posts)
    :choked => sites.has(:bridge)
    :running | :melting => sites.is_empty()
    :moving => not sites.has(:bend)
    :over => world.season().is_over()
    :surging => current.stage(world.water, world.valley, 58) > 150
      or (high_water_seen is some(step) and 0 < world.steps - step <= steps_in(12s))
    :jam_floods_upper | :upper_flooded_and_jammed => reached.has(:upper) and sites.has(:bend)
    :posts_flood_upper => reached.has(:upper) and sites.has(:posts)
    :bridge_floods_upper => reached.has(:upper) and sites.has(:bridge)
    :upper_flooded => reached.has(:upper) and not sites.has(:bend)
    :posts_flood_lower | :posts_spill_lower => reached.has(:lower) and sites.has(:posts)
    :lower_flooded => reached.has(:lower)
    :lower_flooded_and_jammed => reached.has(:lower) and sites.has(:bend)
    :upper_trapped | :upper_trapped_and_jammed => reached.has(:upper) and has_bags
    :lower_trapped | :lower_trapped_and_jammed => reached.has(:lower) and has_bags
  }
}
