import icons { Icon }
import widgets/dialog
import widgets/toasts
import ./desk
import ./navigation
import ./rules/amendment
import ./rules/drawings
import ./rules/presenting
import ./views/home { Home }
import ./views/workspace { Workspace }

// None of these can be undone.
claim before desk.delete(_) { dialog.confirm returned true }
claim before amendment.grant_request(_) { dialog.confirm returned true }
claim before drawings.start_next(_, _) { dialog.confirm returned true }

// Papers are marked only by the function that reads the clock for it.
claim never uses presenting.mark except [desk.mark]

view Page() {
  <header class="masthead screen-only">
    <a href="/"><Icon name={icons.stamp}/>"Export Payment Document Check"</a>
    <span class="wide-only"><Icon name={icons.lock}/>"Nothing leaves this browser"</span>
  </header>
  <main>
    if desk.open_dossier is some(dossier) {
      <Workspace key={navigation.open_id} dossier={dossier}/>
    } else if not desk.is_loading {
      <Home/>
    }
  </main>
  <dialog.ConfirmDialog/>
  <toasts.ToastList/>
}
