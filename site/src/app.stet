// The page. studio.stet runs the world that it shows.
import widgets/toasts
import widgets/tooltips
import ./keys
import ./panel { Panel }
import ./plate { Plate }

view Page() {
  <main class="studio light" on.keydown={keys.press(event)}>
    <Panel/>
    <Plate/>
    <toasts.ToastList/>
    <tooltips.Tooltips/>
  </main>
}
