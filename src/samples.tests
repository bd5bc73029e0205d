// Helpers that make up listings' histories.
import ./join { Counts }
import ./listings { Cell, History }
import ./searches { Position }

// Each cell is a position, the times that the listing was shown there, and its clicks there.
pub fn history(listing: Str, cells: [(Position, Int, Int)]) -> History {
  History {
    listing,
    cells: cells.map(((position, shown, clicks)) => Cell {
      position,
      counts: Counts { shown, clicks },
    }),
  }
}
