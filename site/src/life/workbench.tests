import ./helpers { shelve }
import ./nursery { Nursery }

// A bench on which these have been kept, and the life that has them on its shelf.
fn after_keeping(names: [Str]) -> (Workbench, Life) {
  var bench = Workbench(), nursery = Nursery(Life {})
  for name in names {
    bench.begin()
    bench.change_open_draft((edit draft) => draft.name = copy name)
    bench.keep_and_go_on(shelve(edit nursery, bench.open_sheet()?.draft else panic("it's open")))
  }

  (bench, nursery.life)
}

test "lost drafts queue behind the open one, in the order that they were kept, and come just once" {
  (before, ours) = after_keeping(["Hop", "Skip"])
  var bench = copy before
  expect bench.open_sheet() is none
  bench.begin()
  for _ in 0..2 { bench.take_back_lost(ours, Life {}) }
  expect bench.open_sheet() == Sheet { draft: Draft() } and bench.waiting_tricks() == ours.tricks
  for trick in ours.tricks {
    bench.discard_and_go_on()
    expect bench.open_sheet() == Sheet { draft: Draft { ..Draft(), name: trick.name }, lost: trick }
  }

  bench.discard_and_go_on()
  expect bench.open_sheet() is none and bench.waiting_tricks().is_empty()
}

test "a trick that outlasts one save can still come back after a later one" {
  (before, ours) = after_keeping(["Hop"])
  var bench = copy before
  bench.take_back_lost(ours, ours)
  expect bench.open_sheet() is none
  bench.take_back_lost(ours, Life {})
  expect bench.open_sheet()?.lost == ours.tricks[0]
}

test "a trick that was retired in either tab doesn't come back" {
  (before, shelved) = after_keeping(["Hop"])
  var bench = copy before, retired = copy shelved
  retired.retire(shelved.tricks[0])
  (ours, theirs) = each((shelved, retired), (retired, Life {}))
  bench.take_back_lost(ours, theirs)
  expect bench.open_sheet() is none
}
