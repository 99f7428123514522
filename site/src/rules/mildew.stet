// Mildew, which grows on a patch of wall only after an unbroken spell of damp.

// A wall has to be wet for this many minutes on end before anything grows.
pub const spell_needed = 8 * 60

// It takes this many more damp minutes for a patch to turn black.
pub const fully_grown = 5 * 24 * 60

// `spell` counts the minutes since the wall was last dry, up to the number that's needed.
pub type Patch {
  pub readonly spell: Int where 0 <= it <= spell_needed,
  pub readonly growth: Int where 0 <= it <= fully_grown,
}

pub fn Patch.new() -> Patch { Patch { spell: 0, growth: 0 } }

// This rounds up, so that only a spotless patch shows as 0.
pub fn Patch.percent(self) -> Int { (Int(@growth) * 100).ceil_div(fully_grown) }

pub fn Patch.after_minute(self, is_damp: Bool) -> Patch {
  spec grows = is_damp and @spell == spell_needed and @growth < fully_grown

  claim result.growth == @growth + (if grows { 1 } else { 0 })
  claim result.spell == if is_damp { min(@spell + 1, spell_needed) } else { 0 }

  if not is_damp { return Patch { spell: 0, growth: @growth } }
  if @spell < spell_needed { return Patch { spell: @spell + 1, growth: @growth } }
  Patch { spell: @spell, growth: min(@growth + 1, fully_grown) }
}

// A wipe breaks the spell as a dry minute would, however soon the dew is back.
pub fn Patch.after_wipe(self) -> Patch { @after_minute(false) }

// A clean patch, after the first `minutes` of a record of whether it was damp in each minute.
spec fn after(record: [Bool], minutes: Int) -> Patch {
  if minutes <= 0 or minutes > record.size { return Patch() }
  after(record, minutes - 1).after_minute(record[minutes - 1])
}

// However many damp minutes came earlier, mildew grows in a minute only if the wall was damp then
// and in every one of the eight hours before.
pub proof fn needs_unbroken_spell(record: [Bool], now: Int) {
  require 0 <= now < record.size
  claim if after(record, now + 1).growth > after(record, now).growth {
    now >= 8 * 60 and every minute in now - 8 * 60..=now { record[minute] }
  }

  spell_was_damp(record, now)
}

// After such a spell it does grow, unless it's black already.
pub proof fn grows_after_unbroken_spell(record: [Bool], now: Int) {
  require 8 * 60 <= now < record.size
  require every minute in now - 8 * 60..=now { record[minute] }
  claim after(record, now + 1).growth == min(after(record, now).growth + 1, fully_grown)

  spell_is_counted(record, now, 8 * 60)
}

proof fn spell_is_counted(record: [Bool], now: Int, minutes: Int) {
  require 0 <= minutes <= spell_needed and minutes <= now <= record.size
  require every minute in now - minutes..now { record[minute] }
  claim after(record, now).spell >= minutes

  if minutes > 0 { spell_is_counted(record, now - 1, minutes - 1) }
}

proof fn spell_was_damp(record: [Bool], now: Int) {
  require 0 <= now <= record.size
  claim after(record, now).spell <= now
  claim every minute in now - after(record, now).spell..now { record[minute] }

  if now > 0 { spell_was_damp(record, now - 1) }
}
