// What the advice must never say, for the claims to use. These look like copies of the code that
// they check, and are kept apart from it so that one slip can't change both.
import ../river/jams
import ../river/villages { Village }
import ../river/world { World }
import ../rules/grid { column_of }
import ./lines { Line }

// These go by the words that the player reads, and not by the table's other columns, so that the
// claims also cover any new line that says the same. Rewording could leave them with no line to
// cover, which the `expect` would catch.
const pulling_lines = Line.all.filter(line => line.text.contains("Pull them up"))
const no_jam_lines = Line.all.filter(line => line.text.contains("no jam"))

expect pulling_lines == [:posts_flood_lower] and no_jam_lines == [:upper_flooded]

// Whether a line says to pull up the posts while an arch stands on one that's west of column 66, or
// that there's no jam while the bend has an arch.
pub spec fn is_misleading(line: Line, world: World) -> Bool {
  any arch in world.ice.arches {
    (no_jam_lines.has(line) and jams.site_of(arch, world.ice) == :bend)
      or (pulling_lines.has(line) and any post in world.ice.footings.posts {
        column_of(post) < 66 and (arch.from == post or arch.to == post)
      })
  }
}

pub spec fn has_only_trapped_water(village: Village, world: World) -> Bool {
  homes = villages.all_houses.filter(home => home.village == village)
  wet = homes.filter(home => home.is_awash(world.water))
  not wet.is_empty() and every home in wet {
    home.is_shut_off(world.valley, world.bags)
      and not home.is_reached(world.water, world.valley, world.bags)
  }
}

pub spec fn blames_jam_for(village: Village, line: Line) -> Bool {
  match village {
    :upper => line is :jam_floods_upper | :posts_flood_upper | :bridge_floods_upper
      or line == :upper_flooded_and_jammed
    :lower => line is :posts_flood_lower | :posts_spill_lower | :lower_flooded_and_jammed
  }
}
