// The page. studio.stet runs the world that it shows.
import widgets/toasts
import widgets/tooltips
import ./gpu_search
import ./keys
import ./panel { Panel }
import ./plate { Plate }
import ./studio
import ./world { World }

// Unless there's a GPU to show her what it does, no command but a hover reaches the world.
claim before studio.pass_on(_, command) { gpu_search.state == :found or command is :hover(_) }
claim never uses World.obey except [studio.pass_on]

view Page() {
  <main class="studio light" on.keydown={keys.press(event)}>
    <Panel/>
    <Plate/>
    <toasts.ToastList/>
    <tooltips.Tooltips/>
  </main>
}
