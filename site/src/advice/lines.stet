// Every line of advice: its words, and what it's about.
import ../river/jams
import ../river/villages { Village }
import ../rules/grid { column_of }
import ../rules/ice { Ice }

// As a rule of thumb, pulling posts that hold ice west of this column makes Netherby's flood worse.
const safe_pulling_column = 66

// `jam` is the jam that a line speaks of, and `flood` the village that it says the river has
// flooded. Trapped water isn't the river's.
pub table Line             | is_urgent: Bool | jam: Jam?      | flood: Village? | text: Str {
  running                  | false           | none           | none            | "The ice is running. Watch the bend, where the river narrows."
  jammed                   | false           | :bend          | none            | "The bend has jammed. Send the digger to the cell where the lines meet."
  dammed                   | true            | :bend          | none            | "The water is high behind the jam. Plant posts just below the bend before you cut it."
  surging                  | true            | none           | none            | "A surge is running down toward Netherby."
  moving                   | false           | none           | none            | "The jam has let go, and the ice is on the move."
  caught                   | false           | :posts         | none            | "Your posts are holding ice. Pull them one at a time to let it go gently."
  choked                   | false           | :bridge        | none            | "Ice has locked against the bridge. The digger can cut it free."
  melting                  | false           | none           | none            | "The last of the ice is melting."
  over                     | false           | none           | none            | "The ice is out. Soon it will be winter again."
  jam_floods_upper         | true            | :bend          | :upper          | "The water is high behind the jam, and has reached Alderby. Plant posts, then cut it."
  posts_flood_upper        | true            | :posts         | :upper          | "Your posts are holding the water back, and it has reached Alderby. Pull one at a time."
  bridge_floods_upper      | true            | :bridge        | :upper          | "Ice at the bridge is holding the water back, and it has reached Alderby. Cut it free."
  upper_flooded            | true            | none           | :upper          | "There's floodwater in Alderby, but no jam is holding it there."
  upper_flooded_and_jammed | true            | :bend          | :upper          | "There's floodwater in Alderby, and the bend has jammed. Send the digger."
  posts_flood_lower        | true            | :posts         | :lower          | "Your posts are holding the water back, and it has reached Netherby. Pull them up."
  posts_spill_lower        | true            | :western_posts | :lower          | "Water is spilling past your posts into Netherby. Pulling them now would send a surge."
  lower_flooded            | true            | none           | :lower          | "The flood has reached Netherby."
  lower_flooded_and_jammed | true            | :bend          | :lower          | "There's floodwater in Netherby, and a jam in the bend is holding back more."
  upper_trapped            | true            | none           | none            | "Your bags have trapped water in Alderby. Take one up once the river is down."
  upper_trapped_and_jammed | true            | :bend          | none            | "Your bags have trapped water in Alderby, and the bend has jammed. Send the digger."
  lower_trapped            | true            | none           | none            | "Your bags have trapped water in Netherby. Take one up once the river is down."
  lower_trapped_and_jammed | true            | :bend          | none            | "Your bags have trapped water in Netherby, and the bend has jammed. Send the digger."
}

// The ice on the western posts is a jam of its own, whatever any other posts are holding.
pub type Jam = bend | bridge | posts | western_posts

pub fn Jam.is_standing(self, ice: Ice) -> Bool {
  match self {
    :bend => jams.has_arch(:bend, ice)
    :bridge => jams.has_arch(:bridge, ice)
    :posts => jams.has_arch(:posts, ice)
    :western_posts => would_pulling_surge(ice)
  }
}

pub fn would_pulling_surge(ice: Ice) -> Bool {
  ice.arches.any(arch => [arch.from, arch.to].any(foot => {
    ice.footings.posts.has(foot) and column_of(foot) < safe_pulling_column
  }))
}
