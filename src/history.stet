// A file's current layout, and the older ones that are still promised to edges.
import error
import server/store
import ./layout { Layout, Span }

pub const max_retiring = 100

// Layouts are numbered from 1, in the order that they're published.
pub data Edition { number: Int, layout: Layout }

// An older layout is served up to `retires_at`, but not at that moment.
pub data Retiring { edition: Edition, retires_at: Moment }

pub type History { pub readonly current: Edition, pub readonly retiring: List<Retiring> }
  // Every layout covers the same file.
  claim every older in @retiring {
    older.edition.layout.file_size() == @current.layout.file_size()
  }
  // No two layouts have the same number.
  claim @current.number >= 1
  claim every older in @retiring { 1 <= older.edition.number < @current.number }
  // allow(slow-guard): there are at most `max_retiring`.
  claim every j in 0..@retiring.size {
    every i in 0..j { @retiring[i].edition.number < @retiring[j].edition.number }
  }

pub History is store.Row
pub History is Equal

pub fn History.new(take first: Layout) -> History {
  History { current: Edition { number: 1, layout: first }, retiring: [] }
}

pub fn History.retiring_after(self, now: Moment) -> List<Retiring> {
  @retiring.filter(older => now < older.retires_at)
}

// A layout that's being served. Only the current one has no time to retire.
pub data Served { layout: read Layout, retires_at: Moment? }

// Fails with 404 if no layout has had this number, and with 410 if it has retired.
pub fn History.numbered(self, number: Int, now: Moment) -> Served {
  if number == @current.number { return Served { layout: @current.layout, retires_at: none } }
  if not 1 <= number < @current.number { fail error.not_found() }
  older = @retiring.first_where(it => it.edition.number == number and now < it.retires_at)
    else fail error.new(410, "that layout has retired", code: "retired")
  Served { layout: older.edition.layout, retires_at: older.retires_at }
}

pub fn History.serves(self, segment: Span, now: Moment) -> Bool {
  claim if @current.layout.has(segment) { result }
  claim every older in @retiring {
    if now < older.retires_at and older.edition.layout.has(segment) { result }
  }

  claim if result { segment.end <= @current.layout.file_size() }

  @current.layout.has(segment)
    or @retiring.any(older => now < older.retires_at and older.edition.layout.has(segment))
}

pub type Refusal = unchanged | too_many_retiring

// Makes `next` the current layout, and announces when the one that it replaces will retire.
pub fn History.publish(edit self, next: Layout, now: Moment, retires_at: Moment) {
  require next.file_size() == @current.layout.file_size()
  claim if fails { self == old self }
  claim if succeeds {
    @current.layout == next
      and @current.number == old @current.number + 1
      and @retiring.has(Retiring { edition: old @current, retires_at })
  }

  claim every older in old @retiring {
    if now < older.retires_at { @retiring.has(older) }
  }

  // Publishing never takes a segment away before the time that was announced.
  claim every segment: Span, later: Moment {
    if now <= later < retires_at and (old self).serves(segment, later) { @serves(segment, later) }
  }

  if next == @current.layout { fail Refusal.unchanged }
  var retiring = @retiring_after(now)
  if retiring.size >= max_retiring { fail Refusal.too_many_retiring }

  retiring.push(Retiring { edition: @current, retires_at })
  self = History { current: Edition { number: @current.number + 1, layout: next }, retiring }
}
