// The page: the valley fills the window, and the panels lie over it.
import widgets/floating
import widgets/shortcuts
import widgets/toasts
import widgets/tooltips
import ./page/controls { Help, Toolbar }
import ./page/game
import ./page/panels { Bulletin, Report, RunLabel, Sign, Sounding }
import ./page/stage { Stage }
import ./page/tally { Tally }
import ./river/villages { Village }

var keys = shortcuts.Listener()

view Page() {
  <main
    class="dark"
    on.keydown={
      if event.repeat { return }
      if @keys.press(event, controls.commands) is some(control) { controls.run(control) }
    }
  >
    <div class="stage">
      <Stage/>
      if stage.has_gpu == true {
        for village in Village.all { <Sign village={village}/> }
        if game.run_start is none { <Sounding/> } else { <RunLabel/> }
      }
    </div>
    if stage.has_gpu == false {
      <p class="panel notice">"This page needs WebGPU."</p>
    } else {
      <Bulletin/>
      if game.shows_report { <Report/> }
      <Toolbar/>
      <Tally/>
      <Help/>
    }
    <toasts.ToastList/>
    // A centered tooltip could reach past the toolbar's end, and over the advice.
    <tooltips.Tooltips placement={floating.Placement { align: :start }}/>
  </main>
}
