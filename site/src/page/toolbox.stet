// The card of tools that floats over the sky.
import icons { Icon }
import ../draw/lenses { Lens }
import ../play/game { Speed }
import ../play/hand { Tool }
import ../play/rounding { milliliters }
import ../rules/stores { Cloth, cloth_milliliters }
import ./session

table hint_for(tool: Tool) -> Str {
  :hand      => "Click a vent, door, grate or stove. Drag a wardrobe, or point at one to see behind it."
  :quilt     => "Drag over a cold wall. A quilt keeps it warm, but the water has to go somewhere."
  :take_down => "Drag over a quilt to take it down, and use it somewhere else."
  :cloth     => "Drag over dew to wipe it up. It can't reach behind a wardrobe."
}

fn state_of(cloth: Cloth) -> Text {
  claim (result == "Soaked until midnight") == (cloth.taken >= 200_000_000)

  if cloth.is_soaked() { return "Soaked until midnight" }
  "{milliliters(cloth.taken)} of {cloth_milliliters} ml"
}

expect [0, 1, 1_000_000, 199_999_999, 200_000_000].map(taken => state_of(Cloth { taken }))
  == ["0 of 200 ml", "1 of 200 ml", "1 of 200 ml", "200 of 200 ml", "Soaked until midnight"]

pub view Toolbox() {
  <section class="toolbox" aria-label="Tools">
    <div class="segmented" role="group" aria-label="Tool">
      for tool in Tool.all {
        <button aria-pressed={session.choices.tool == tool} on.click={session.choose_tool(tool)}>
          match tool {
            :hand => <Icon name={icons.hand}/>
            :quilt => <Icon name={icons.grid_3x3}/>
            :take_down => <Icon name={icons.scissors}/>
            :cloth => <Icon name={icons.droplet_off}/>
          }
          {tool.title}
        </button>
      }
    </div>
    <p class="hint">
      {hint_for(session.choices.tool)}
      if session.choices.tool != :hand and session.survey is some(survey) {
        " "
        if session.choices.tool == :cloth {
          <b class="cloth">{state_of(survey.cloth)}</b>
        } else {
          <b class="spare">"{survey.spare_quilts.with_noun("square", "squares")} left."</b>
        }
      }
    </p>
    <Lenses/>
  </section>
}

view Lenses() {
  live lens = session.choices.lens

  <div class="segmented" role="group" aria-label="Lens">
    for choice in Lens.all {
      <button aria-pressed={@lens == choice} on.click={session.choose_lens(choice)}>
        match choice {
          :house => <Icon name={icons.house}/>
          :vapor => <Icon name={icons.cloud_fog}/>
          :warmth => <Icon name={icons.thermometer}/>
          :change => <Icon name={icons.diff}/>
        }
        {choice.title}
      </button>
    }
  </div>
  match @lens {
    :house => <p class="hint source">
      "Streaks follow the moisture from "
      <b class="kettles">"kettles"</b> ", "
      <b class="baths">"baths"</b>
      " and " <b class="sleepers">"sleepers"</b> "."
    </p>
    :vapor => <Key lens={@lens} unit=" g/m³" caption="Vapor in the air"/>
    :warmth => <Key lens={@lens} unit="°C" caption="Walls, hatched where wet"/>
    :change => <div class="key hint">
      <div class="bar scale-change"></div>
      <div class="line">
        <span>"−100 better"</span><b>"Same mildew"</b><span>"+100 worse"</span>
      </div>
    </div>
  }
}

view Key(lens: Lens, unit: Str, caption: Str) {
  <div class="key hint">
    <div class="bar scale-{lens.name}"></div>
    <div class="line">
      <span>"{lens.low.to_fixed(0)}{unit}"</span>
      <b>{caption}</b>
      <span>"{lens.high.to_fixed(0)}{unit}"</span>
    </div>
  </div>
}

pub view Speeds() {
  <div class="segmented" role="group" aria-label="Speed">
    for speed in Speed.all {
      <button
        class="icon small"
        aria-label={speed.title}
        data-tip={speed.title}
        aria-pressed={session.choices.speed == speed}
        on.click={session.choose_speed(speed)}
      >
        match speed {
          :paused => <Icon name={icons.pause}/>
          :usual => <Icon name={icons.play}/>
          :fast => <Icon name={icons.fast_forward}/>
        }
      </button>
    }
  </div>
}
