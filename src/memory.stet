// How much of the memory limit reports and clears may take. The sizes here were measured on the
// built server, and test/full_memory.py tries them.
import runtime
import serving
import system
import server/config
import ./state { FileKey }

// Reports stop once stored data of every kind takes this much. It can take a little more after a
// restart, as many slow downloads as may run at once take 37%, and from 75% there's little room for
// any request.
const max_stored_percent = 30

// What a proposal on a full record needs while it runs. It's the tighter bound only under 90 MiB.
const proposal_size = 40 << 20

// The most that a report needs while it's saved. Under a tenth of that stays in use afterward.
pub fn report_size(key: FileKey, range_count: Size) -> Size {
  range_count * (800 + 10 * (key.publisher.size + key.name.size))
}

// Memory is measured before a report is saved, so it can't count the others that are under way.
pub fn size_of_reports_at_once() -> Size {
  limit = runtime.read(:memory_limit) else return system.no_limit
  limit / 16
}

// Adding to the counts of ranges that are already recorded takes next to no memory.
pub type Room = for_anything | for_counts_only | for_nothing

pub fn room_for_report(size: Size) -> Room {
  limit = runtime.read(:memory_limit) else return :for_anything
  stored = runtime.read(:memory_long_lived) else panic("memory that has a limit is measured")
  in_use = runtime.read(:memory) else stored  // A test's shortage has only the one figure.
  if size > serving.may_hold(in_use, limit) { return :for_nothing }

  may_grow =
    stored < limit / 100 * max_stored_percent and proposal_size <= serving.may_hold(stored, limit)
  if may_grow { :for_anything } else { :for_counts_only }
}

// A clear's idempotency key can take more memory than the clear frees, so it's saved only until 70%
// of the limit is in use.
pub fn has_room_for_clear_key() -> Bool { config.has_memory_for_growth() }
