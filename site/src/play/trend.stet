// Whether one Dew figure counts as drier or wetter than another.

pub type Trend = drier | steady | wetter

// `baseline` is what `dew` is compared against, which is yesterday's figure or the yardstick's.
pub fn Trend.new(dew: Int, baseline: Int) -> Trend {
  margin = max(baseline / 10, 10)
  if dew > baseline + margin { :wetter } else if dew < baseline - margin { :drier } else { :steady }
}
