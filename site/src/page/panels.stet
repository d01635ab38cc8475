// The words that lie over the valley.
import shading { Vec2 }
import ../river/season { day_count }
import ../river/valley
import ../river/villages { Village }
import ./game
import ./stage
import ./words

pub view Bulletin() {
  live line = game.sitting.advice.shown

  <header class="panel bulletin" class.urgent={@line.is_urgent}>
    <h1>"The Spring Ice Jam"</h1>
    <small>
      "Spring {game.sitting.world.season().year}, day {game.sitting.world.season().day()} of {day_count}"
    </small>
    <p role="status">{@line.text}</p>
  </header>
}

// A label that stays over a place in the valley, or as near to it as the style sheet allows.
view Pin(at: Vec2, children: view(), ...div) {
  live uv = stage.lens.to_window(at).to_f64()

  <div
    class="panel pin"
    class.turned={stage.lens.is_turned}
    style.--x="{@uv.x * 100.0}%"
    style.--y="{@uv.y * 100.0}%"
    ...
  >
    children()
  </div>
}

pub view Sign(village: Village) {
  live freeboard = villages.freeboard(
    village, game.sitting.world.water, game.sitting.world.valley, game.sitting.world.bags,
  )

  <Pin
    at={if stage.lens.is_turned { village.turned_sign } else { village.sign }}
    class="sign {village.name}"
    class.urgent={@freeboard <= 0}
  >
    <h2>{village.title}</h2>
    <p>{words.gauge(@freeboard)}</p>
    if game.sitting.world.flooded_in(village) > 0 {
      <p class="harm">{words.damage(village, game.sitting.world)}</p>
    }
  </Pin>
}

pub view Sounding() {
  cell = game.cursor else return
  description = words.describe(cell, game.sitting.world) else return

  <Pin at={valley.center_of(cell)} class="sounding">{description}</Pin>
}

pub view RunLabel() {
  end = game.run.last() else return

  <Pin at={valley.center_of(end)} class="run" class.urgent={game.run_outcome.is_refused()}>
    {words.label(game.run_outcome)}
  </Pin>
}

pub view Report() {
  <section class="panel report">
    <h2>{words.verdict(game.sitting.world)}</h2>
    for village in Village.all {
      <p>"{village.title}: {words.damage(village, game.sitting.world)}"</p>
    }
    <button class="primary" on.click={game.close_report()}>"Close"</button>
  </section>
}
