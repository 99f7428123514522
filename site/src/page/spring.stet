// The end of a winter.
import widgets/dialog { Dialog }
import ../play/comparison { Comparison, Yardstick }
import ../play/game { Outcome }
import ./differences { YardstickChoice }
import ./double_clicks
import ./news
import ./session

// The player can put the verdict away to look round the house, and bring it back again.
pub view Spring(outcome: Outcome) {
  var is_open = true
  var was_brought_back = false

  // No news comes once the clock has stopped. So the verdict makes way for any that's there when it
  // opens, and stays put when that goes.
  var opened_with_news = news.is_showing

  fn look_round(click: PointerEvent) {
    double_clicks.ignore_second(click)
    @is_open = false
  }

  fn bring_back(click: PointerEvent) {
    double_clicks.ignore_second(click)
    (@is_open, @was_brought_back, @opened_with_news) = (true, true, news.is_showing)
  }

  (verdict, theirs, yardstick) = (outcome.ours, outcome.theirs, outcome.last_hour.yardstick)

  if @is_open {
    <Dialog
      aria-label="Spring"
      class="spring"
      class.with-news={@opened_with_news}
      on.close={@is_open = false}
    >
      // A dialog scrolls to whatever has the focus, so that starts at the top.
      <div class="headline" tabindex="-1" autofocus>
        <small>"Spring has come"</small>
        <h2>{verdict.headline()}</h2>
      </div>
      <dl class="stats">
        <Figure
          label="Mildew"
          value={verdict.mildew}
          yardstick={yardstick}
          theirs={theirs.mildew}
          unit="%"
        />
        <Figure
          label="Shivering"
          value={verdict.shivering_hours}
          yardstick={yardstick}
          theirs={theirs.shivering_hours}
          unit=" h"
        />
        <Figure
          label="Coal left"
          value={verdict.coal_kilograms}
          yardstick={yardstick}
          theirs={theirs.coal_kilograms}
          unit=" kg"
        />
      </dl>
      if session.yardsticks.size > 1 {
        <div class="line yardstick"><span>"Compared with"</span><YardstickChoice/></div>
      }
      <Extremes hour={outcome.last_hour}/>
      <p>
        "The damp corner was in the {verdict.worst_room.phrase()}, with {verdict.worst_mildew}% mildew. "
        "The walls will be scrubbed over the summer, and everything else will stay as you've left it."
      </p>
      <footer>
        <button on.click={look_round(event)}>"Look round"</button>
        <Again/>
      </footer>
    </Dialog>
  } else {
    <div class="again">
      <button autofocus={@was_brought_back} on.click={bring_back(event)}>"Verdict"</button>
      <Again/>
    </div>
  }
}

view Figure(label: Str, value: Int, yardstick: Yardstick, theirs: Int, unit: Str) {
  <div>
    <dt>{label}</dt>
    <dd>"{value}{unit}"</dd>
    <dd>"{yardstick.title} {theirs}{unit}"</dd>
  </div>
}

view Extremes(hour: Comparison) {
  (best, worst) = (hour.best_room(), hour.worst_room())

  <ul class="extremes">
    if best is some(room) {
      <li class="better">
        "Mildew is down most in the {room.phrase()}: {hour.mildew(room).against(hour.yardstick, "%")}."
      </li>
    }
    if worst is some(room) {
      <li class="worse">
        "Mildew is up most in the {room.phrase()}: {hour.mildew(room).against(hour.yardstick, "%")}."
      </li>
    }
    if best is none and worst is none { <li>"No room's mildew differs."</li> }
  </ul>
}

view Again() {
  <button
    class="primary"
    on.click={
      double_clicks.ignore_second(event)
      session.begin_next_winter()
    }
  >
    "Another winter"
  </button>
}
