test "the notes tell of new parts and fixed faults, and never of a live fault" {
  before = Build { parts: [:clock], faults: [:epoch, :noon], logged: [] }
  after = Build { parts: [:clock, :calendar], faults: [:noon, :leap_day], logged: [] }
  expect changes(before, after) == [
    "NEW! Crumb now does bookings.",
    `No longer true: "My kitchen timers are dated 1 January 1970."`,
  ]
}

test "a release that only adds a fault looks like one that changes nothing" {
  before = Build { parts: [:clock], faults: [], logged: [] }
  expect changes(before, Build { ..before, faults: [:noon] }) == changes(before, before)
}

test "the notes own up to new logging" {
  before = Build { parts: [:clock], faults: [], logged: [] }
  expect changes(before, Build { ..before, logged: [:clock] })[0].starts_with("Added logging.")
}
