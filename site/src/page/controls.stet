// The toolbar, and the keys that do the same things.
import icons { Icon }
import widgets/dialog
import widgets/shortcuts { Command }
import ./game
import ./words

pub type Control = digger | posts | bags | drop_run | pause | hurry | try_again | help

pub var shows_help = false

pub const commands: List<Command<Control>> = [
  Command { id: :digger, label: "Take the digger", keys: "1" },
  Command { id: :posts, label: "Take the posts", keys: "2" },
  Command { id: :bags, label: "Take the sandbags", keys: "3" },
  Command { id: :drop_run, label: "Drop a half-chosen run", keys: "escape" },
  Command { id: :pause, label: "Pause", keys: "p" },
  Command { id: :hurry, label: "Hurry", keys: "f" },
  Command { id: :try_again, label: "Try the jam again", keys: "r" },
  Command { id: :help, label: "How to play", keys: "?" },
]

pub fn run(control: Control) {
  match control {
    :digger => game.choose(:digger)
    :posts => game.choose(:posts)
    :bags => game.choose(:bags)
    :drop_run => game.drop_run()
    :pause => game.toggle_pause()
    :hurry => game.toggle_speed()
    :try_again => game.try_again()
    :help => @shows_help = true
  }
}

pub view Toolbar() {
  <div class="panel toolbar" role="group" aria-label="Tools">
    <button
      aria-pressed={game.tool == :digger}
      data-tip="Dig out a cell"
      data-tip-keys="1"
      on.click={run(:digger)}
    >
      <Icon name={icons.shovel}/>"Digger"
    </button>
    <button
      aria-pressed={game.tool == :posts}
      data-tip="Plant a post, or pull one up"
      data-tip-keys="2"
      on.click={run(:posts)}
    >
      <Icon name={icons.fence}/>{game.posts_left.with_noun("post", "posts")}
    </button>
    <button
      aria-pressed={game.tool == :bags}
      data-tip="Lay a run of sandbags, or take one up"
      data-tip-keys="3"
      on.click={run(:bags)}
    >
      <Icon name={icons.brick_wall}/>{words.bags(game.sitting.world.bags.in_store)}
    </button>
    <button
      class="icon"
      aria-label="Pause"
      aria-pressed={game.is_paused}
      data-tip="Pause"
      data-tip-keys="P"
      on.click={run(:pause)}
    >
      <Icon name={icons.pause}/>
    </button>
    <button
      class="icon"
      aria-label="Hurry"
      aria-pressed={game.is_fast}
      data-tip="Hurry"
      data-tip-keys="F"
      on.click={run(:hurry)}
    >
      <Icon name={icons.fast_forward}/>
    </button>
    <button
      class="icon"
      aria-label="Try the jam again"
      disabled={not game.can_try_again}
      data-tip="Try the jam again"
      data-tip-keys="R"
      on.click={run(:try_again)}
    >
      <Icon name={icons.rotate_ccw}/>
    </button>
    <button class="icon" aria-label="How to play" data-tip="How to play" on.click={run(:help)}>
      <Icon name={icons.info}/>
    </button>
  </div>
}

pub view Help() {
  if not @shows_help { return }
  <dialog.Dialog aria-label="How to play" on.close={@shows_help = false}>
    <h2 tabindex="-1" autofocus>"Keep both villages dry"</h2>
    <p>
      "Packed ice locks into arches, which show as lines. Digging out a cell brings down every arch "
      "that runs through it, so look for the largest knot. A jam that's left alone floods Alderby, "
      "turns red, and bursts."
    </p>
    <p>
      "The more water a jam holds back, the larger the surge that it sends to Netherby. A row of "
      "posts below it catches the ice again and blunts the surge. Don't leave them in for long, or "
      "they'll make a jam of their own. Posts can only go in the open river, below the bridge."
    </p>
    <p>
      "Sandbags buy you time, but 40 are too few to wall everything. Choose two cells of land, and "
      "villagers lay a straight run between them, 80 cm high. Water goes round a wall's end, through "
      "any gap and over the top, so run it up to high ground, or put a bag on each of a house's four "
      "sides. Choose a run that's all bags to take it up."
    </p>
    <p>
      "Water that gets inside the bags is trapped there, and a blue drop marks each house where it's "
      "over the doorstep. Once the river is down, take up a bag on the low side to let it out. To "
      "take up just one, choose it twice."
    </p>
    <p>
      "If a jam gets the better of you, press R or \"Try the jam again\", the toolbar's round arrow. "
      "The valley goes back to the moment when the bend's latest jam began, and pauses. If you've "
      "changed no post or bag since, everything is put back as it was, so bags that were waiting wait "
      "again. If you've changed any, your posts and bags stay as you have them now, and laid bags "
      "stay laid."
    </p>
    <shortcuts.Sheet commands={commands}/>
    <button class="primary" on.click={@shows_help = false}>"Back to the river"</button>
  </dialog.Dialog>
}
