type Small = Int where 0 <= it <= 24

fn span_of(pair: (Small, Small)) -> Span { Span { start: pair.0, end: pair.0 + pair.1 / 3 + 1 } }

test "gaps are found between spans that overlap or are out of order" {
  taken = [Span { start: 8, end: 20 }, Span { start: 2, end: 6 }, Span { start: 3, end: 4 }]
  expect gaps(Span { start: 0, end: 10 }, taken)
    == [Span { start: 0, end: 2 }, Span { start: 6, end: 8 }]
  expect gaps(Span { start: 9, end: 12 }, taken).is_empty()
}

test "free time is handed out as a minute-by-minute search would" (
  taken: List<(Small, Small)>,
  wishes: List<(Small, Small, Small)>,
) {
  var busy = taken.first_items(4).map(pair => span_of(pair))
  var free = FreeTime(Span { start: 0, end: 60 }, busy)
  for (from, slack, length) in wishes {
    minutes = length / 4 + 1
    var expected: Span? = none
    for start in reverse from..=from + slack {
      slot = Span { start, end: start + minutes }
      if busy.all(span => span.end <= slot.start or slot.end <= span.start) { expected = slot }
    }

    expect free.take_slot(Span { start: from, end: from + slack + minutes }, minutes) == expected
    if expected is some(slot) { busy.push(slot) }
  }
}

test "a minute that several spans cover is counted once" {
  taken = [Span { start: 8, end: 20 }, Span { start: -2, end: 4 }, Span { start: 3, end: 5 }]
  expect covered_minutes(Span { start: 0, end: 10 }, taken) == 7
  expect covered_minutes(Span { start: 5, end: 8 }, taken) == 0
}

test "the free time that's kept is each whole stretch that overlaps a wanted span" {
  range = Span { start: 0, end: 50 }
  var free = FreeTime(range, [Span { start: 10, end: 20 }, Span { start: 30, end: 40 }])
  free.keep_around([Span { start: 45, end: 46 }, Span { start: 9, end: 20 }])
  expect [0, 1, 2].map(_ => free.take_slot(range, 10)?.start) == [0, 40, none]
}
