import ./layout { Offset }

fn cut_at(offset: Offset) -> Layout {
  layout.with_boundaries([0, offset, 1000]) else panic("the offset is inside the file")
}

fn at(seconds: Int) -> Moment { Moment.from_seconds(seconds) }

test "each older layout is served until its own retirement" {
  var history = History(cut_at(1))
  history.publish(cut_at(2), at(0), at(500))
  history.publish(cut_at(3), at(10), at(70))
  expect served_cuts(history, at(69)) == [1, 2, 3]
  expect served_cuts(history, at(70)) == [1, 3]
  expect served_cuts(history, at(499)) == [1, 3]
  expect served_cuts(history, at(500)) == [3]
}

fn served_cuts(history: History, now: Moment) -> List<Int> {
  List.filled_by(5, i => i + 1).filter(end => history.serves(Span { start: 0, end }, now))
}

test "the current layout can't be published again" {
  var history = History(cut_at(1))
  expect history.publish(cut_at(1), at(0), at(60)) fails :unchanged
}

test "when too many layouts are retiring, a new one waits for one of them to go" {
  var history = History(cut_at(1))
  for i in 0..max_retiring { history.publish(cut_at(i + 2), at(0), at(60 + i)) }
  expect history.publish(cut_at(1), at(59), at(999)) fails :too_many_retiring

  history.publish(cut_at(1), at(60), at(999))
  expect history.retiring.size == max_retiring and history.current.number == max_retiring + 2
}
