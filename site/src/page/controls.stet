// The toolbar, and the keys that do the same things.
import icons { Icon }
import widgets/shortcuts { Command }
import ./game

pub type Control = digger | posts | pause | hurry

pub const commands: List<Command<Control>> = [
  Command { id: :digger, label: "Take the digger", keys: "1" },
  Command { id: :posts, label: "Take the posts", keys: "2" },
  Command { id: :pause, label: "Pause", keys: "p" },
  Command { id: :hurry, label: "Hurry", keys: "f" },
]

pub fn run(control: Control) {
  match control {
    :digger => game.choose(:digger)
    :posts => game.choose(:posts)
    :pause => game.toggle_pause()
    :hurry => game.toggle_speed()
  }
}

pub view Toolbar() {
  <div class="panel toolbar" role="group" aria-label="Tools">
    <button
      aria-pressed={game.tool == :digger}
      data-tip="Dig out a cell"
      data-tip-keys="1"
      on.click={run(:digger)}
    >
      <Icon name={icons.shovel}/>"Digger"
    </button>
    <button
      aria-pressed={game.tool == :posts}
      data-tip="Plant a post, or pull one up"
      data-tip-keys="2"
      on.click={run(:posts)}
    >
      <Icon name={icons.fence}/>{game.posts_left.with_noun("post", "posts")}
    </button>
    <button
      class="icon"
      aria-label="Pause"
      aria-pressed={game.is_paused}
      data-tip="Pause"
      data-tip-keys="P"
      on.click={run(:pause)}
    >
      <Icon name={icons.pause}/>
    </button>
    <button
      class="icon"
      aria-label="Hurry"
      aria-pressed={game.is_fast}
      data-tip="Hurry"
      data-tip-keys="F"
      on.click={run(:hurry)}
    >
      <Icon name={icons.fast_forward}/>
    </button>
  </div>
}
