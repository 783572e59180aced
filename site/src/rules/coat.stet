// The algae of the last stroke, which Undo would take back. life/last_stroke.stet says how this
// fits with the rest of that stroke's record.
import ./counts { Cell, cell_count }
import ./tally { Rank, unmarked }

// For each cell, `laid` is what the stroke put there, and `eaten` is how much of that has gone
// since. It's all of one ground.
pub type Coat {
  pub readonly ground: Rank,
  pub readonly laid: List<Size>,
  pub readonly eaten: List<Size>,
} where laid.size == cell_count and eaten.size == cell_count
  claim every cell: Cell { @eaten[cell] <= @laid[cell] }

pub fn Coat.new(ground: Rank) -> Coat {
  Coat { ground, laid: List.filled(cell_count, 0), eaten: List.filled(cell_count, 0) }
}

pub fn Coat.left_in(self, cell: Cell) -> Int { @laid[cell] - @eaten[cell] }
pub fn Coat.lay(edit self, cell: Cell, units: Size) { @laid[cell] += units }
pub fn Coat.clear(edit self, cell: Cell) { (@laid[cell], @eaten[cell]) = (0, 0) }

// These many of its ground's units have left a cell. The coat is on top, so its own go first.
pub fn Coat.wear(edit self, cell: Cell, units: Size) { @eaten[cell] += min(units, @left_in(cell)) }

pub fn Coat.follow_retirement(edit self, retired: Rank) {
  if @ground == retired { @ground = unmarked } else if @ground > retired { @ground -= 1 }
}
