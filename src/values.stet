// The kinds of value that requests carry. A request with one that's out of range gets 400.
import server/owned

// A list's `after` and `limit`, from the query string.
pub type Paging = owned.Wanted<100>

pub type Name = Text where 1 <= it.char_count() <= 100

// Lengths of hose, or pumps.
pub type Quantity = Int where 1 <= it <= 1_000_000

pub type Usd = Decimal(2)
pub type Amount = Usd where 0 <= it <= 1_000_000_000
