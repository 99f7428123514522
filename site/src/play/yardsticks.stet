// The other winters that this one can be measured against.
import ../house/house { House }
import ../house/weather
import ./comparison { Comparison, Yardstick }
import ./diary { Entry }
import ./verdict { Verdict }

// The record of a winter, which has a verdict once it's over.
pub data Winter { hours: List<Entry> = [], verdict: Verdict? = none }

// `untouched` is a second house, which nobody can reach to change. It runs beside the player's
// through the first winter, and `left_alone` is its record.
pub type Yardsticks {
  pub readonly chosen: Yardstick = :left_alone,
  pub readonly left_alone: Winter = Winter {},
  pub readonly last_winter: Winter? = none,
  untouched: House,
}
  claim @chosen == :left_alone or @last_winter is not none

  // No hour of Left alone is ever changed or struck out.
  claim every method { @left_alone.carries_on_from(old @left_alone) }

pub spec fn Winter.carries_on_from(self, earlier: Winter) -> Bool {
  @hours.size >= earlier.hours.size
    and (every i in 0..earlier.hours.size { @hours[i] == earlier.hours[i] })
    and (earlier.verdict is none or self == earlier)
}

pub fn Yardsticks.new() -> Yardsticks { Yardsticks { untouched: House() } }

pub fn Yardsticks.offered(self) -> List<Yardstick> {
  if @last_winter is none { [:left_alone] } else { [:left_alone, :last_winter] }
}

pub fn Yardsticks.choose(edit self, yardstick: Yardstick) {
  claim identical(self, Yardsticks { ..old self, chosen: @chosen })
  claim (@chosen == yardstick) == (yardstick == :left_alone or @last_winter is not none)

  if @offered().has(yardstick) { @chosen = yardstick }
}

// Call this after each of the house's minutes.
pub fn Yardsticks.step(edit self) {
  claim @last_winter == old @last_winter and @chosen == old @chosen

  if @left_alone.verdict is not none { return }
  @untouched.step()
  if @untouched.minute % 60 == 0 { @left_alone.hours.push(Entry(@untouched)) }
  if @untouched.minute == weather.spring_minute { @left_alone.verdict = Verdict(@untouched) }
}

pub fn Yardsticks.begin_winter_after(edit self, take finished: Winter) {
  (@last_winter, @chosen) = (finished, :last_winter)
}

// The chosen yardstick's record.
pub fn Yardsticks.winter(self) -> read Winter {
  if @chosen == :last_winter and @last_winter is some(winter) { return winter }
  @left_alone
}

// Sets one of this winter's hours beside the same hour of the chosen yardstick.
pub fn Yardsticks.beside(self, ours: Entry) -> Comparison {
  claim result.ours == ours and result.yardstick == @chosen and @has_recorded(result)

  theirs = @winter().hours.first_where(entry => entry.minute == ours.minute)
    else panic("a yardstick is never behind the house")
  Comparison { yardstick: @chosen, ours, theirs }
}

// Whether a comparison's figures for the yardstick are that very winter's, at that very hour.
pub spec fn Yardsticks.has_recorded(self, hour: Comparison) -> Bool {
  hour.theirs.minute == hour.ours.minute and match hour.yardstick {
    :left_alone => @left_alone.hours.has(hour.theirs)
    :last_winter => @last_winter is some(winter) and winter.hours.has(hour.theirs)
  }
}
