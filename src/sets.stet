// Counts an item's pieces in sets, and says how many may ship.
import sql { Row }

pub const max_set_size = 100
pub const max_wanted = 1000

// The most that a registry can want. This many can ship in one delivery, well within a request's
// time.
pub const max_pieces = 20_000

pub type SetSize = Int where 1 <= it <= max_set_size

// A number of one item's pieces. Nobody can buy more than are wanted.
pub type Count = Int where 0 <= it <= max_wanted

pub data Tally is Row { set_size: SetSize, on_order: Count, held: Count, delivered: Count }

pub data ItemTally is Row {
  id: Int,
  registry_id: Int,
  product_id: Int,
  tally: Tally,
  consent: SetSize?,
}

// Returns how many pieces the next set would still lack, if `extra` more had arrived. Pieces that
// are already at the couple's home count toward it.
pub fn Tally.lacking(self, extra: Count) -> SetSize {
  @set_size - (@delivered + @held + extra) % @set_size
}

// Returns how many of the held pieces may ship. `consent` is the fewest pieces that the couple will
// take as an incomplete set, and `is_due` says that the holding deadline has come.
pub fn ready(tally: Tally, consent: SetSize?, is_due: Bool) -> Count {
  claim result <= tally.held

  // A delivery never leaves the couple with part of a set that they didn't agree to.
  claim if result > 0 and not is_due {
    part = (tally.delivered + result) % tally.set_size
    part == 0 or (consent is some(fewest) and part >= fewest)
  }

  // Nothing that may ship is kept back.
  claim every more in result + 1..=tally.held { (tally.delivered + more) % tally.set_size != 0 }
  claim if is_due { result == tally.held }
  claim if consent is some(fewest) and (tally.delivered + tally.held) % tally.set_size >= fewest {
    result == tally.held
  }

  odd = (tally.delivered + tally.held) % tally.set_size
  if is_due or (consent is some(fewest) and odd >= fewest) { return tally.held }

  // If there are more odd pieces than are held, even the set at home can't be finished.
  if odd >= tally.held { 0 } else { tally.held - odd }
}
