// Counting an item's pieces in sets.
import sql { Row }

pub const max_set_size = 100
pub const max_wanted = 1000

pub type SetSize = Int where 1 <= it <= max_set_size

// A number of one item's pieces. Nobody can buy more than are wanted.
pub type Count = Int where 0 <= it <= max_wanted

pub data Tally is Row { set_size: SetSize, on_order: Count, held: Count, delivered: Count }

// Returns how many pieces the next set would still lack, if `extra` more had arrived. Pieces that
// are already at the couple's home count toward it.
pub fn Tally.lacking(self, extra: Count) -> SetSize {
  @set_size - (@delivered + @held + extra) % @set_size
}
