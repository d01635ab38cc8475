// The canvas: it finds a GPU, steps and draws the world on each frame, and passes on the pointer.
import browser
import gpu
import graphics
import shading { vec2 }
import extra/gestures { Motion }
import extra/zoomable/buttons { Buttons }
import extra/zoomable/zoom { Extent, Zoom }
import ../paint/lens { Lens }
import ../paint/painter { Painter }
import ../river/valley
import ../river/world { World }
import ./arrows
import ./controls
import ./game
import ./pointer { Pointer }

const closest_zoom = 4.0

var screen: HTMLCanvasElement? = none
pub var has_gpu: Bool? = none
var whole = Lens(1.6)
var framing = Zoom()
pub live lens = @whole.zoomed(@framing)
var pointers = gestures.Pointers()

// A browser may take its GPU away, as after a long sleep, and then have none for a while.
task find_gpu {
  loop {
    @has_gpu = await gpu.start()
    if @has_gpu == true {
      await gpu.lost()
      @has_gpu = none
    }

    await sleep(2s)
  }
}

task play {
  run while @has_gpu == true and @screen is some(canvas)

  painter = Painter()
  var last_frame = await Window.next_frame()
  loop {
    now = await Window.next_frame()

    // A hidden tab gets no frames, so the gap is limited.
    if not controls.shows_help { game.pass_time(F32(min(now - last_frame, 250.0) / 1000.0)) }
    last_frame = now
    graphics.resize_to_display(canvas)
    @whole = Lens(F32(canvas.width) / F32(max(canvas.height, 1)))
    painter.draw(canvas, game.sitting.world, @lens, game.aim, game.lag)
  }
}

fn follow(event: PointerEvent) {
  uv = vec2(F32(event.x / max(event.width, 1.0)), F32(event.y / max(event.height, 1.0)))
  pixel = @lens.camera.size.x / F32(max(event.width, 1.0))
  game.point_with(Pointer { at: @lens.from_window(uv), lens: @lens, pixel })
}

// A tap may slip by more than a post is wide, so one that began on a post stays there.
fn move_pointer(event: PointerEvent) {
  if @pointers.move(event) is some(motion) {
    follow(event)
    reframe(motion, event)
  } else if @pointers.count() == 0 or not game.would_pull {
    follow(event)
  }
}

fn reframe(motion: Motion, event: PointerEvent) {
  @framing.follow(
    motion,
    Extent(event.width, event.width),
    Extent(event.height, event.height),
    closest_zoom,
  )
}

// The buttons zoom toward the cursor, or else the bend, since that's where the fine work is.
fn zoom_by(factor: F64) {
  toward = game.cursor.map(valley.center_of) else valley.bend
  (spot, frame) = (@lens.to_window(toward).to_f64() * 1000, Extent(1000, 1000))
  @framing.follow(
    Motion { x: spot.x, y: spot.y, scale: max(factor, 0.01) },
    frame,
    frame,
    closest_zoom,
  )
}

// With the keyboard, the cursor starts at a half-chosen run, or else in the bend.
fn move_cursor(right: Int, down: Int) {
  from = game.cursor else game.run_start else valley.cell_under(valley.bend) else return
  game.point_at(arrows.step(from, right, down, @whole, edit @framing))
}

fn press_key(event: KeyEvent) {
  match event.key {
    "ArrowLeft" => move_cursor(-1, 0)
    "ArrowRight" => move_cursor(1, 0)
    "ArrowUp" => move_cursor(0, -1)
    "ArrowDown" => move_cursor(0, 1)
    "Enter" | " " => if not event.repeat { game.use_tool() }
    else => return
  }

  event.prevent_default()
}

pub view Stage() {
  <canvas
    role="application"
    aria-label="A river valley in the thaw. Choose a cell with the pointer, or with the arrow keys and Enter."
    tabindex="0"
    on.mount={@screen = element}
    on.keydown={press_key(event)}
    on.pointerdown={
      follow(event)
      if event.button == 0 { @pointers.press(event) }
    }
    on.pointermove={move_pointer(event)}
    on.pointerup={if @pointers.lift(event) { game.use_tool() }}
    on.pointercancel={@pointers.cancel(event)}
    on.pointerleave={game.stop_pointing()}
    on.wheel.prevent={reframe(gestures.wheel(event, always_zooms: true), event)}
  ></canvas>
  if @has_gpu == true {
    <div class="zoom">
      <Buttons
        can_zoom_in={@framing.scale < closest_zoom}
        can_zoom_out={@framing.scale > 1.0}
        on.zoom={zoom_by(value)}
      />
    </div>
  }
}
