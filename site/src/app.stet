// The page: the valley fills the window, and the panels lie over it.
import widgets/shortcuts
import widgets/toasts
import widgets/tooltips
import ./page/controls { Toolbar }
import ./page/stage { Stage }

var keys = shortcuts.Listener()

view Page() {
  <main
    class="dark"
    on.keydown={if @keys.press(event, controls.commands) is some(control) { controls.run(control) }}
  >
    <Stage/>
    if stage.has_gpu == false {
      <p class="panel notice">"This page needs WebGPU."</p>
    } else {
      <Toolbar/>
    }
    <toasts.ToastList/>
    <tooltips.Tooltips/>
  </main>
}
