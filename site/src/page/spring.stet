// The end of a winter.
import widgets/dialog { Dialog }
import ../play/verdict { Verdict }
import ./session

// The player can put the verdict away to look round the house, and a button is left behind.
pub view Spring(verdict: Verdict, last_year: Verdict?) {
  var is_open = true

  if @is_open {
    <Dialog aria-label="Spring" class="spring" on.close={@is_open = false}>
      <small>"Spring has come"</small>
      <h2>{verdict.headline()}</h2>
      <dl class="stats">
        <Figure label="Mildew" value={verdict.mildew} before={last_year?.mildew} unit="%"/>
        <Figure
          label="Shivering"
          value={verdict.shivering_hours}
          before={last_year?.shivering_hours}
          unit=" h"
        />
        <Figure
          label="Coal left"
          value={verdict.coal_kilograms}
          before={last_year?.coal_kilograms}
          unit=" kg"
        />
      </dl>
      <p>
        "The damp corner was in the {verdict.worst_room.phrase()}, with {verdict.worst_mildew}% mildew. "
        "The walls will be scrubbed over the summer, and everything else will stay as you've left it."
      </p>
      <footer>
        <button on.click={@is_open = false}>"Look round"</button>
        <Again/>
      </footer>
    </Dialog>
  } else {
    <div class="again"><Again/></div>
  }
}

view Figure(label: Str, value: Int, before: Int?, unit: Str) {
  <div>
    <dt>{label}</dt>
    <dd>"{value}{unit}"</dd>
    if before is some(amount) { <dd>"Last year {amount}{unit}"</dd> }
  </div>
}

view Again() {
  <button class="primary" on.click={session.begin_next_winter()}>"Another winter"</button>
}
