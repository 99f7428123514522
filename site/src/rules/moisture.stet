// Every drop of water in the house, in whole micrograms. Other modules can only move water by these
// methods, so the accounts balance whatever they do.
import ./grid { Cell, cell_count }
import ./saturation { Tenths, capacity }

// The weather brings the vapor that's in fresh air, including the air that the house starts with.
pub type Source = kettles | baths | sleepers | weather

// A wall that holds this much is sodden, and takes no more.
pub const sodden = 6_000_000

// Each minute, the air and the wall trade one part in this many of what the air has too much or too
// little.
pub const slowness = 80

// `vapor` is in each cell's air, and `dew` is on the wall behind it. `released` is all that each
// Source has ever given off.
pub type Moisture {
  pub readonly vapor: List<Size>,
  pub readonly dew: List<Size>,
  pub readonly vented: Size = 0,
  pub readonly released: List<Size> = [0, 0, 0, 0],
} where vapor.size == cell_count and dew.size == cell_count and released.size == 4
  // All moisture is in the air, on the walls or vented.
  claim @vapor.sum() + @dew.sum() + @vented == @released.sum()
  claim every water in @dew { water <= sodden }
  claim every method { @carries_on_from(old self) }

// Nothing is ever struck out of the accounts.
pub spec fn Moisture.carries_on_from(self, earlier: Moisture) -> Bool {
  @vented >= earlier.vented and every i in 0..4 { @released[i] >= earlier.released[i] }
}

// Rounds an amount that the physics has worked out down to one that can be counted.
pub fn micrograms(amount: F64) -> Size { amount.to_int_clamped(0, 1_000_000_000) }

pub fn Moisture.new() -> Moisture {
  Moisture { vapor: List.filled(cell_count, 0), dew: List.filled(cell_count, 0) }
}

pub fn Moisture.release(edit self, cell: Cell, source: Source, amount: Size) {
  claim @vapor[cell] == old @vapor[cell] + amount
  claim every i in 0..4 {
    @released[i] == (old @released)[i] + (if i == Int(source) { amount } else { 0 })
  }

  claim @dew == old @dew and @vented == old @vented

  @vapor[cell] += amount
  @released[Int(source)] += amount
}

// Moves vapor through the air, though never more than there is.
pub fn Moisture.carry(edit self, from: Cell, to: Cell, amount: Size) {
  claim if from != to { @vapor[to] == old @vapor[to] + min(amount, old @vapor[from]) }
  claim @dew == old @dew and @vented == old @vented and @released == old @released

  moved = min(amount, @vapor[from])
  @vapor[from] -= moved
  @vapor[to] += moved
}

// Lets vapor out of the house, though never more than there is.
pub fn Moisture.vent(edit self, cell: Cell, amount: Size) {
  claim @vented == old @vented + min(amount, old @vapor[cell])
  claim @dew == old @dew and @released == old @released

  lost = min(amount, @vapor[cell])
  @vapor[cell] -= lost
  @vented += lost
}

// Takes all the dew off a wall and straight out of the house, and returns how much that was.
pub fn Moisture.wipe(edit self, cell: Cell) -> Size {
  claim result == old @dew[cell] and @dew[cell] == 0 and @vented == old @vented + result
  claim every other in 0..cell_count { other == cell or @dew[other] == (old @dew)[other] }
  claim @vapor == old @vapor and @released == old @released

  water = replace(edit @dew[cell], 0)
  @vented += water
  water
}

// Whether it's right for a wall at `surface` to have gone from `dew_before` to `dew` in a minute,
// leaving `vapor` in the air beside it.
pub spec fn keeps_dew_rule(dew_before: Size, dew: Size, vapor: Size, surface: Tenths) -> Bool {
  excess = vapor - capacity(surface)

  // It gets wetter only if it's too cold for the vapor, and drier only if it isn't.
  (dew <= dew_before or excess > 0)
    and (dew >= dew_before or excess <= 0)
    // It does get wetter if it's clearly too cold, and does get drier if it's warm enough.
    and (excess < slowness or dew_before == sodden or dew > dew_before)
    and (excess >= 0 or dew_before == 0 or dew < dew_before)
}

// For one minute, a cell's air trades water with its wall, whose temperature is `surface`. This is
// the only way that a wall gets wetter, and unless it's wiped, the only way that it gets drier.
pub fn Moisture.settle(edit self, cell: Cell, surface: Tenths) {
  spec excess = old @vapor[cell] - capacity(surface)

  // Dew forms only on a surface that's too cold for the vapor, and even for the vapor that's left.
  claim if @dew[cell] > old @dew[cell] { excess > 0 and @vapor[cell] > capacity(surface) }

  // It does form there, and it does dry off a surface that's warm enough.
  claim if excess >= slowness and old @dew[cell] < sodden { @dew[cell] > old @dew[cell] }
  claim if excess < 0 and old @dew[cell] > 0 { @dew[cell] < old @dew[cell] }
  claim keeps_dew_rule(old @dew[cell], @dew[cell], @vapor[cell], surface)

  // The water comes from this cell's own air, or goes to it.
  claim @vapor[cell] + @dew[cell] == old @vapor[cell] + old @dew[cell]
  claim every other in 0..cell_count {
    other == cell or (@dew[other] == (old @dew)[other] and @vapor[other] == (old @vapor)[other])
  }

  (vapor, dew, most) = (@vapor[cell], @dew[cell], Int(capacity(surface)))
  if vapor > most and dew < sodden {
    condensed = min((vapor - most) / slowness, sodden - dew)
    @vapor[cell] -= condensed
    @dew[cell] += condensed
  } else if vapor < most and dew > 0 {
    evaporated = min((most - vapor) / slowness + 1, dew)
    @vapor[cell] += evaporated
    @dew[cell] -= evaporated
  }
}
