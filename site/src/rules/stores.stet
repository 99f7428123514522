// What the house has to get through a winter on: a heap of coal, a stack of quilts and a cloth.
import ./grid { Cell, cell_count }

pub const winter_coal_grams = 1_400_000
pub const quilt_count = 240
pub const cloth_milliliters = 200

// No coal arrives during a winter, and none is burned twice.
pub type Coal { pub readonly left: Size = winter_coal_grams, pub readonly burned: Size = 0 }
  claim @left + @burned == winter_coal_grams

pub fn Coal.new() -> Coal { Coal {} }

// The heap had that many grams, and has lost just those. But its last gram or two may be burned
// without boiling anything.
pub spec fn Coal.is_down_by(self, grams: Int, earlier: Coal) -> Bool {
  spare = earlier.left - grams
  @left == spare or (@left == 0 and 0 <= spare <= 2)
}

// Returns how many grams there were to burn.
pub fn Coal.burn(edit self, grams: Size) -> Size {
  claim result == min(grams, old @left) and @left == old @left - result

  taken = min(grams, @left)
  @left -= taken
  @burned += taken
  taken
}

// Each square of quilt insulates one cell's wall. It's either hanging there or spare.
pub type Quilts { pub readonly hung: List<Bool>, pub readonly spare: Size = quilt_count }
  where hung.size == cell_count
  claim @spare + @hung.count(is_hung => is_hung) == quilt_count

pub fn Quilts.new() -> Quilts { Quilts { hung: List.filled(cell_count, false) } }

pub fn Quilts.hang(edit self, cell: Cell) {
  claim @hung[cell] == (old @hung[cell] or old @spare > 0)
  claim every other in 0..cell_count { other == cell or @hung[other] == (old @hung)[other] }

  if @hung[cell] or @spare == 0 { return }
  @hung[cell] = true
  @spare -= 1
}

pub fn Quilts.take_down(edit self, cell: Cell) {
  claim not @hung[cell]
  claim every other in 0..cell_count { other == cell or @hung[other] == (old @hung)[other] }

  if not @hung[cell] { return }
  @hung[cell] = false
  @spare += 1
}

// `taken` is the water that it has wiped up, in micrograms.
pub data Cloth { taken: Size = 0 }

pub fn Cloth.is_soaked(self) -> Bool { @taken >= cloth_milliliters * 1_000_000 }
