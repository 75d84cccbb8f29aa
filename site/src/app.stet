import icons { Icon }
import widgets/dialog
import widgets/toasts
import ./desk
import ./navigation
import ./views/home { Home }
import ./views/workspace { Workspace }

claim before desk.delete(_) { dialog.confirm returned true }

view Page() {
  <header class="masthead screen-only">
    <a href="/"><Icon name={icons.stamp}/>"Export Payment Document Check"</a>
    <span class="wide-only"><Icon name={icons.lock}/>"Nothing leaves this browser"</span>
  </header>
  <main>
    if desk.open_dossier is some(dossier) {
      <Workspace key={navigation.open_id} dossier={dossier}/>
    } else if not desk.is_loading {
      <Home/>
    }
  </main>
  <dialog.ConfirmDialog/>
  <toasts.ToastList/>
}
