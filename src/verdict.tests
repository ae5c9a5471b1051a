test "the score adds up parts and cash, and takes off bugs and logging" {
  build = Build { parts: Part.all, faults: [:epoch, :torn_tick, :early_save], logged: [:clock] }
  expect score(Game.new(1), build) == 8 * 5 + 26 - 2 * 4 - 2 - 1
}

test "an unfinished product earns nothing for its cash, and two stars at best" (points: Int) {
  expect score(Game.new(1), Build { parts: workshop.prototype, faults: [], logged: [] }) == 0
  expect stars(points, false) <= 2
}
