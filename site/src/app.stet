// The page: a picture of the house, with tools over it and figures beside it.
import widgets/toasts { ToastList }
import widgets/tooltips { Tooltips }
import ./page/panel { Panel }
import ./page/picture { Picture }
import ./page/session
import ./page/spring { Spring }
import ./page/toolbox { Toolbox }

view Page() {
  <main class="light">
    <Picture/>
    <Toolbox/>
    <Panel/>
    if session.verdict is some(verdict) {
      <Spring verdict={verdict} last_year={session.last_year}/>
    }
    <ToastList/>
    <Tooltips/>
  </main>
}
