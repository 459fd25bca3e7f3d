// The types that many routes read from a request.
import server/owned

pub type Name = Text
  where it.char_count() <= 100 and not it.is_blank(), "must be 1 to 100 characters, and not blank"

// Reads a list's `after` and `limit` from the query string.
pub type Paging = owned.Wanted<100>
