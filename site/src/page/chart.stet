// A room's chart of Dew and Mildew, in this winter and the yardstick.
import icons { Icon }
import ../house/plan { Room }
import ../house/weather
import ../play/comparison { Figures, hour_name }
import ../play/history { History }
import ./session

// A chart that has just been opened isn't there until the next frame, and then brings itself up.
pub fn show_chart(room: Room) {
  session.open_chart(room)
  if session.history?.room == room { bring_up() }
}

fn bring_up() {
  Window.scroll_into_view("chart")
  Window.focus("plots")
}

pub view Chart(history: History) {
  fn close() {
    session.close_chart()
    Window.focus("room-{history.room.name}")
  }

  points = history.points
  shown = points.size - 1
  point = points.get(shown) else return

  <section
    id="chart"
    class="chart"
    aria-label="{history.room.title} chart"
    on.mount={bring_up()}
    on.keydown.escape={close()}
  >
    <div class="line">
      <h2>{history.room.title}</h2>
      <small class="legend ours">"This winter"</small>
      <small class="legend theirs">{history.yardstick.title}</small>
      <button class="icon small ghost" aria-label="Close the chart" on.click={close()}>
        <Icon name={icons.x}/>
      </button>
    </div>
    <div id="plots" class="plots" tabindex="0">
      <Plot
        history={history}
        title="Dew"
        unit=" ml"
        figures={points.map(at => at.dew)}
        shown={shown}
      />
      <Plot
        history={history}
        title="Mildew"
        unit="%"
        figures={points.map(at => at.mildew)}
        shown={shown}
      />
      <div class="marks">
        for i, at in points {
          if not at.changes.is_empty() {
            <i
              class="mark"
              class.picked={i == shown}
              style.left="{history.fraction(i) * 100.0}%"
            ></i>
          }
        }
      </div>
    </div>
    <div class="line axis">
      <small>{hour_name(points[0].minute)}</small>
      <small>{hour_name(points[points.size - 1].minute)}</small>
    </div>
    <b class="hour">{hour_name(point.minute)}</b>
    <ul class="changes">
      for i, change in point.changes key i { <li>{change}</li> }
    </ul>
  </section>
}

// The drawing has a unit across for each hour, and a unit up for each of the figures'.
view Plot(history: History, title: Str, unit: Str, figures: List<Figures>, shown: Int) {
  top = top_for(figures)

  <p class="reading"><b>{title}</b> " {figures[shown].against(history.yardstick, unit)}"</p>
  <div class="plot">
    <small>"{top.with_commas()}{unit}"</small>
    <svg
      viewBox="0 {-top} {max(figures.size - 1, 1)} {top}"
      preserveAspectRatio="none"
      aria-hidden="true"
    >
      for i, point in history.points {
        if point.minute % weather.day_minutes == 0 { <path class="midnight" d="M{i} 0V{-top}"/> }
      }
      <polyline class="ours" points={line_through(figures.map(pair => pair.ours))}/>
      <polyline class="theirs" points={line_through(figures.map(pair => pair.theirs))}/>
    </svg>
  </div>
}

// A round number that neither line goes above.
fn top_for(figures: [Figures]) -> Int {
  highest = figures.map(pair => max(pair.ours, pair.theirs)).max() else 0
  step = if highest > 100 { 100 } else { 10 }
  max(highest.ceil_div(step), 1) * step
}

expect [0, 10, 11, 101].map(theirs => top_for([Figures { ours: 0, theirs }])) == [10, 10, 20, 200]

fn line_through(amounts: [Int]) -> Text {
  List.filled_by(amounts.size, i => "{i},{-amounts[i]}").join(" ")
}
