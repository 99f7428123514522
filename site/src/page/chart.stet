// A room's chart of Dew and Mildew, in this winter and the yardstick.
import icons { Icon }
import widgets/shortcuts
import ../house/plan { Room }
import ../house/weather
import ../play/calendar { hour_name }
import ../play/comparison { Figures, Yardstick }
import ../play/history { History, Point }
import ./double_clicks
import ./session

// A chart that has just been opened isn't there until the next frame, and then brings itself up.
pub fn show_chart(room: Room) {
  session.open_chart(room)
  if session.history?.room == room { bring_up() }
}

fn bring_up() {
  Window.scroll_into_view("chart")
  Window.focus("plots")
}

// The row of marks is along the bottom of the plots, and is this many pixels high.
const marks_height = 22.0

fn hour_under(history: History, event: PointerEvent) -> Size {
  reach = if event.y >= event.height - marks_height { marks_height / 2.0 } else { 0.0 }
  history.hour_near(event.x / event.width, reach / event.width)
}

fn move_pick(history: History, hours: Int) {
  session.keep_hour(history.hour_after(session.choices.picked_hour, hours))
}

fn press_key(history: History, event: KeyEvent) {
  match shortcuts.keys_of(event) else "" {
    "left" | "down" => move_pick(history, -1)
    "right" | "up" => move_pick(history, 1)
    "shift+left" | "shift+down" => move_pick(history, -24)
    "shift+right" | "shift+up" => move_pick(history, 24)
    "home" => move_pick(history, -history.points.size)
    "end" => session.keep_hour(none)
    else => return
  }

  event.prevent_default()
}

pub view Chart(history: History) {
  fn close() {
    session.close_chart()
    Window.focus("room-{history.room.name}")
  }

  points = history.points
  shown = history.index_of(session.choices.picked_hour)
  point = points.get(shown) else return

  <section
    id="chart"
    class="chart"
    aria-label="{history.room.title} chart"
    on.mount={bring_up()}
    on.keydown.escape={close()}
  >
    <div class="line">
      <h2>{history.room.title}</h2>
      <small class="legend ours">"This winter"</small>
      <small class="legend theirs">{history.yardstick.title}</small>
      <button
        class="icon small ghost"
        aria-label="Close the chart"
        on.click={
          double_clicks.ignore_second(event)
          close()
        }
      >
        <Icon name={icons.x}/>
      </button>
    </div>
    <div
      id="plots"
      class="plots"
      role="slider"
      tabindex="0"
      aria-label="Hour"
      aria-valuemin="0"
      aria-valuemax="{points.size - 1}"
      aria-valuenow="{shown}"
      aria-valuetext={describe(point, history.yardstick)}
      on.keydown={press_key(history, event)}
      on.pointermove={session.point_at_hour(hour_under(history, event))}
      on.pointerup={if event.button == 0 { session.keep_hour(hour_under(history, event)) }}
      on.pointerleave={session.point_at_hour(none)}
    >
      <Plot
        history={history}
        title="Dew"
        unit=" ml"
        figures={points.map(at => at.dew)}
        shown={shown}
      />
      <Plot
        history={history}
        title="Mildew"
        unit="%"
        figures={points.map(at => at.mildew)}
        shown={shown}
      />
      <div class="marks" style.height="{marks_height}px">
        for i, at in points {
          if not at.marks.is_empty() {
            <i
              class="mark"
              class.picked={i == shown}
              style.left="{history.fraction(i) * 100.0}%"
            ></i>
          }
        }
      </div>
    </div>
    <div class="line axis">
      <small>{hour_name(points[0].minute)}</small>
      <small>{hour_name(points[points.size - 1].minute)}</small>
    </div>
    <div class="line">
      <b class="hour">{hour_name(point.minute)}</b>
      <button class="icon small" aria-label="An hour earlier" on.click={move_pick(history, -1)}>
        <Icon name={icons.chevron_left}/>
      </button>
      <button class="icon small" aria-label="An hour later" on.click={move_pick(history, 1)}>
        <Icon name={icons.chevron_right}/>
      </button>
      <button
        class="small"
        aria-pressed={session.choices.picked_hour is none}
        on.click={session.keep_hour(none)}
      >
        "Latest"
      </button>
    </div>
    <ul class="mark-texts">
      for i, text in point.marks key i { <li>{text}</li> }
    </ul>
  </section>
}

// What a screen reader says of an hour.
fn describe(point: Point, yardstick: Yardstick) -> Text {
  (dew, mildew) = (point.dew.against(yardstick, " ml"), point.mildew.against(yardstick, "%"))
  "{hour_name(point.minute)}. Dew {dew}. Mildew {mildew}. {point.marks.join(" ")}"
}

// The drawing has a unit across for each hour, and a unit up for each of the figures'.
view Plot(history: History, title: Str, unit: Str, figures: List<Figures>, shown: Int) {
  top = top_for(figures)

  <p class="reading"><b>{title}</b> " {figures[shown].against(history.yardstick, unit)}"</p>
  <div class="plot">
    <small>"{top.with_commas()}{unit}"</small>
    <svg
      viewBox="0 {-top} {max(figures.size - 1, 1)} {top}"
      preserveAspectRatio="none"
      aria-hidden="true"
    >
      for i, point in history.points {
        if point.minute % weather.day_minutes == 0 { <path class="midnight" d="M{i} 0V{-top}"/> }
      }
      <path class="picked" d="M{shown} 0V{-top}"/>
      <polyline class="ours" points={line_through(figures.map(pair => pair.ours))}/>
      <polyline class="theirs" points={line_through(figures.map(pair => pair.theirs))}/>
    </svg>
  </div>
}

// A round number that neither line goes above.
fn top_for(figures: [Figures]) -> Int {
  highest = figures.map(pair => max(pair.ours, pair.theirs)).max() else 0
  step = if highest > 100 { 100 } else { 10 }
  max(highest.ceil_div(step), 1) * step
}

expect [0, 10, 11, 101].map(theirs => top_for([Figures { ours: 0, theirs }])) == [10, 10, 20, 200]

fn line_through(amounts: [Int]) -> Text {
  List.filled_by(amounts.size, i => "{i},{-amounts[i]}").join(" ")
}
