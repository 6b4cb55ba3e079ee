// The store's own files in the data folder, for a look at them before it's opened.
import io

// A journal that's no larger than this is blank.
const header_size = 64

// Whether a data folder has a store. The library can't be asked, short of opening the store, which
// makes an empty one if there's none. It keeps the rows in either of two journals.
pub fn has_store_in(data: Path) -> Bool {
  ["state.0", "state.1"].any(name => {
    io.stat("{data}/{name}") is some(journal) and journal.size > header_size
  })
}
