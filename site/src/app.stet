// The page: a picture of the house, with tools over it and figures beside it.
import widgets/tooltips { Tooltips }
import ./page/double_clicks
import ./page/news { NewsList }
import ./page/panel { Panel }
import ./page/picture { Picture }
import ./page/session
import ./page/spring { Spring }
import ./page/toolbox { Toolbox }

view Page() {
  <main class="light" on.mount={double_clicks.listen()}>
    <Picture/>
    <Toolbox/>
    if session.outcome is some(outcome) { <Spring outcome={outcome}/> }
    <Panel/>
    <NewsList/>
    <Tooltips/>
  </main>
}
