// The page. studio.stet runs the world that it shows.
import widgets/toasts
import ./panel { Panel }
import ./plate { Plate }

view Page() {
  <main class="studio light">
    <Panel/>
    <Plate/>
    <toasts.ToastList/>
  </main>
}
