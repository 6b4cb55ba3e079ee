// How much of the memory limit reports and clears may take. The sizes here were measured on the
// built server, and test/full_memory.py tries them.
import error
import runtime
import serving
import system
import server/config
import server/http { Request, Response }
import server/slots
import ./state { FileKey }

// Reports stop once stored data of every kind takes this much. It can take a little more after a
// restart, as many slow downloads as may run at once take 37%, and from 75% there's little room for
// any request.
const max_stored_percent = 30

// What a proposal on a full record needs while it runs. It's the tighter bound only under 90 MiB.
const proposal_size = 40 << 20

// While a report is saved, each of its ranges needs at most this many bytes, and this many more for
// each byte of the publisher's and the file's names, which are in the key of every range's row.
// Under a tenth of that stays in use afterward.
const size_per_range = 800
const size_per_range_per_name_byte = 10

// Memory is measured before a report is saved, so that can't count the others that are under way.
// Together they're held to one part in this many of the limit.
const parts_of_limit_for_saving = 16

// What a report may add to memory. Raising the counts of recorded ranges takes next to none.
pub type Room = for_anything | for_counts_only | for_nothing

pub table Room.takes(self, has_new_ranges: Bool) -> Bool {
  :for_anything    | _     => true
  :for_counts_only | false => true
  _                | _     => false
}

// Waits for a report's turn, and then calls `save` with the room that there is for it.
pub fn with_room_for_report(
  request: Request,
  key: FileKey,
  range_count: Size,
  save: fn(Room) -> Response fails error.Error,
) -> Response {
  name_size = key.publisher.size + key.name.size
  size = range_count * (size_per_range + size_per_range_per_name_byte * name_size)
  has_key = request.header("idempotency-key") is not none
  at_once = runtime.read(:memory_limit).map(limit => limit / parts_of_limit_for_saving)
  response = slots.run_when_free_by_size("reports", size, at_once else system.no_limit, 30s, () => {
    save(room_for_report(size, has_key))
  })

  response else fail error.new(503, "too many reports are waiting", code: "unavailable")
}

// `size` is what the report needs while it's saved.
fn room_for_report(size: Size, has_key: Bool) -> Room {
  limit = runtime.read(:memory_limit) else return :for_anything
  stored = runtime.read(:memory_long_lived) else panic("memory that has a limit is measured")
  in_use = runtime.read(:memory) else stored  // A test's shortage has only the one figure.
  if size > serving.may_hold(in_use, limit) { return :for_nothing }

  may_grow =
    stored < limit / 100 * max_stored_percent and proposal_size <= serving.may_hold(stored, limit)
  if may_grow { return :for_anything }

  // An idempotency key stays in memory, as a new range does.
  if has_key { :for_nothing } else { :for_counts_only }
}

// A clear's idempotency key can take more memory than the clear frees, so it's saved only until 70%
// of the limit is in use.
pub fn has_room_for_clear_key() -> Bool { config.has_memory_for_growth() }
