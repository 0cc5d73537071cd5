import site
import widgets/dialog
import widgets/toasts
import widgets/tooltips
import ./state/library
import ./views/start { Start }
import ./views/workspace { Workspace }

const config = site.Config { base: "./" }

view Page() {
  if library.open is not none {
    <Workspace key={library.open_id}/>
  } else if not library.is_loading {
    <Start/>
  }
  <dialog.ConfirmDialog/>
  <toasts.ToastList/>
  <tooltips.Tooltips/>
}
