// The panel beside the picture: the date, the coal, the water's accounts and the rooms.
import icons { Icon }
import extra/data_table
import ../house/weather
import ../play/accounts { Accounts }
import ../play/calendar { clock_time, day_name, day_phrase, hour_name }
import ../play/survey { RoomSurvey, Survey }
import ../rules/stores { winter_coal_grams }
import ./chart { Chart, show_chart }
import ./differences { Difference, YardstickChoice }
import ./double_clicks
import ./session
import ./toolbox { Speeds }

pub view Panel() {
  <aside class="panel">
    <header>
      <h1>"The Damp Corner"</h1>
      <p>"Keep four families warm and dry until spring."</p>
    </header>
    if session.survey is some(survey) {
      <Today survey={survey}/>
      <Water water={survey.water}/>
      <Rooms rooms={survey.rooms}/>
      if session.history is some(history) { <Chart key={history.room} history={history}/> }
    }
  </aside>
}

view Today(survey: Survey) {
  <section class="today" aria-label="Today">
    <div class="line">
      <div>
        <h2 class="date">"{day_name(survey.minute)}, {clock_time(survey.minute)}"</h2>
        <small class="weather">
          "{survey.outdoor_celsius}°C outside"
          if survey.shivering > 0 { <b class="danger">", {survey.shivering} shivering"</b> }
        </small>
      </div>
      <Speeds/>
    </div>
    <div class="line coal">
      <h2>"Coal"</h2>
      <small
        class="outlook"
        class.danger={survey.coal_kilograms == 0 or survey.coal_gone_at is not none}
      >
        {coal_outlook(survey)}
      </small>
      if session.comparison is some(hour) {
        <Difference id="tip-coal" hour={hour} figures={hour.coal()} measure={:coal}/>
      }
      <span class="left">"{survey.coal_kilograms.with_commas()} kg"</span>
    </div>
    <div class="bar">
      <i class="fuel" style.width="{survey.coal_kilograms * 100_000 / winter_coal_grams}%"></i>
    </div>
    <div class="line yardstick">
      if session.choices.picked_hour is some(minute) {
        <b>"At {hour_name(minute)}, against"</b>
      } else {
        <span>"Compared with"</span>
      }
      <YardstickChoice/>
    </div>
  </section>
}

fn coal_outlook(survey: Survey) -> Text {
  // In spring it says how things turned out, and until then it doesn't say that the coal lasted.
  claim (result == "all gone") == (survey.coal_kilograms == 0)
  claim (result == "lasted the winter")
    == (survey.minute >= weather.spring_minute and survey.coal_kilograms != 0)

  if survey.coal_kilograms == 0 { return "all gone" }
  if survey.minute >= weather.spring_minute { return "lasted the winter" }
  gone_at = survey.coal_gone_at else return "will last, at this rate"
  "gone {day_phrase(gone_at)}, at this rate"
}

fn liters(tenths: Int) -> Text { "{tenths / 10}.{tenths % 10}" }

// One figure of an account. `name` is the class that gives it its color.
data Part { key name: Literal, label: Text, tenths: Int }

view Water(water: Accounts) {
  (from, to) = (water.came_from, water.went_to)

  <section aria-label="Water">
    <Account
      title="Water from"
      kind="source"
      parts={[
        Part { name: "kettles", label: "Kettles", tenths: from.kettles },
        Part { name: "baths", label: "Baths", tenths: from.baths },
        Part { name: "sleepers", label: "Sleepers", tenths: from.sleepers },
        Part { name: "fresh-air", label: "Fresh air", tenths: from.fresh_air },
      ]}
    />
    <Account
      title="Where it is"
      kind="place"
      parts={[
        Part { name: "in-air", label: "In the air", tenths: to.in_air },
        Part { name: "on-walls", label: "On walls", tenths: to.on_walls },
        Part { name: "vented", label: "Vented", tenths: to.vented },
      ]}
    />
  </section>
}

view Account(title: Str, kind: Literal, parts: [Part]) {
  total = parts.sum(part => part.tenths)

  <div class="account {kind}">
    <div class="line"><h2>{title}</h2><span class="total">"{liters(total)} L"</span></div>
    <div class="bar">
      for part in parts { <i class={part.name} style.flex-grow="{part.tenths}"></i> }
    </div>
    <dl>
      for part in parts {
        <div class={part.name}><dt>{part.label}</dt><dd>{liters(part.tenths)}</dd></div>
      }
    </dl>
  </div>
}

const columns: List<data_table.Column> = [
  data_table.column("title", "Room", width: 92),
  data_table.column("celsius", "°C", width: 48, numeric: true),
  data_table.column("dew", "Dew", width: 72, numeric: true),
  data_table.column("mildew", "Mildew", width: 74, numeric: true),
  data_table.actions_column("Stove and vent"),
]

view Rooms(rooms: List<RoomSurvey>) {
  live table = data_table.table(rooms, row => row.room.name, columns, is_paged: false)

  <data_table.Table table={@table} label="Rooms" cards={false} class="rooms">
    view cell(row, field) {
      match field {
        "celsius" => "{row.celsius}"
        "dew" => <Dew row={row}/>
        "mildew" => <Mildew row={row}/>
        "actions" => <Switches row={row}/>
        else => <RoomName row={row}/>
      }
    }
  </data_table.Table>
}

view RoomName(row: RoomSurvey) {
  <button
    id="room-{row.room.name}"
    class="plain room"
    aria-current={session.choices.charted == row.room}
    on.click={
      double_clicks.ignore_second(event)
      show_chart(row.room)
    }
    on.pointerenter={session.pick_out(row.room)}
    on.pointerleave={session.pick_out(none)}
  >
    {row.title}
  </button>
}

view Dew(row: RoomSurvey) {
  if row.trend != :steady and row.daily_dew is some(daily) {
    // A tip that's open keeps its words, so each hour has an arrow of its own.
    <span
      key={daily.minute}
      class="trend {row.trend.name}"
      role="img"
      aria-label="{row.trend.name} than yesterday"
      data-tip="At {clock_time(daily.minute)}: {daily.today} ml today, {daily.yesterday} ml yesterday"
    >
      <Icon name={if row.trend == :wetter { icons.arrow_up } else { icons.arrow_down }}/>
    </span>
  }
  <span class.wet={row.dew >= 200}>"{row.dew} ml"</span>
}

view Mildew(row: RoomSurvey) {
  <span class.moldy={row.mildew >= 20}>"{row.mildew}%"</span>
  <span class="beside">
    if session.comparison is some(hour) {
      <Difference
        id="tip-{row.room.name}"
        hour={hour}
        figures={hour.mildew(row.room)}
        measure={:mildew}
      />
    }
  </span>
}

view Switches(row: RoomSurvey) {
  setting = row.stove else return

  <button
    class="plain switch stove-{setting.name}"
    aria-label="{row.title} stove: {setting.name}"
    data-tip="Stove: {setting.name}"
    on.click={session.send(:turn_stove(row.room))}
  >
    <Icon name={icons.flame}/>
  </button>
  <button
    class="plain switch vent"
    aria-label="{row.title} vent"
    data-tip={if row.is_vented { "Vent: open" } else { "Vent: shut" }}
    aria-pressed={row.is_vented}
    on.click={session.send(:toggle_vent(row.room))}
  >
    <Icon name={icons.wind}/>
  </button>
}
