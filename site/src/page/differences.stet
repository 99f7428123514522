// The choice of a yardstick, and how a figure on the panel differs from its.
import widgets/floating
import ../play/comparison { Comparison, Figures }
import ./session

pub view YardstickChoice() {
  <div class="segmented" role="group" aria-label="Yardstick">
    for yardstick in session.yardsticks {
      <button
        class="small"
        aria-pressed={session.comparison?.yardstick == yardstick}
        on.click={session.send(:choose_yardstick(yardstick))}
      >
        {yardstick.title}
      </button>
    }
  </div>
}

fn signed(amount: Int) -> Text {
  "{if amount < 0 { "−" } else { "+" }}{amount.abs().with_commas()}"
}

expect [signed(7), signed(-1200)] == ["+7", "−1,200"]

// More coal is better, and more mildew is worse. A difference between percentages has no unit.
pub table Measure | unit: Str | difference_unit: Str | better: Int {
  mildew          | "%"       | ""                   | -1
  coal            | " kg"     | " kg"                | 1
}

pub view Difference(id: HtmlName, hour: Comparison, figures: Figures, measure: Measure) {
  if figures.difference() == 0 { return }

  <span class="difference" class.better={figures.difference() * measure.better > 0}>
    <Tipped id={id} tip="At {hour.name()}: {figures.against(hour.yardstick, measure.unit)}">
      "{signed(figures.difference())}{measure.difference_unit}"
    </Tipped>
  </span>
}

// Unlike a `data-tip`, this tip comes up for a tap too, and keeps up with the clock while it's
// open.
view Tipped(id: HtmlName, tip: Str, children: view()) {
  var is_shown = false

  <b
    tabindex="0"
    aria-describedby={id}
    on.pointerenter={@is_shown = true}
    on.pointerleave={if not event.touch { @is_shown = false }}
    on.focus={@is_shown = true}
    on.blur={@is_shown = false}
    on.pointercancel={@is_shown = false}
    on.keydown.escape={@is_shown = false}
  >
    children()
  </b>
  if @is_shown {
    <floating.Panel
      id={id}
      anchor={floating.element_before(id)}
      placement={floating.Placement { side: :top, align: :end }}
      popup_class="tip"
    >
      <div role="tooltip">{tip}</div>
    </floating.Panel>
  }
}
