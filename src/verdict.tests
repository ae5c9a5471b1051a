import ./players { Style }

test "the score adds up parts and cash, and takes off bugs and logging" {
  build = Build { parts: Part.all, faults: [:epoch, :torn_tick, :early_save], logged: [:clock] }
  expect score(Game.new(1), build) == 8 * 5 + 26 - 2 * 4 - 2 - 1
}

test "an unfinished product earns nothing for its cash, and two stars at best" (points: Int) {
  expect score(Game.new(1), Build { parts: workshop.prototype, faults: [], logged: [] }) == 0
  expect stars(points, false) <= 2
}

fn median_score(style: Style) -> Int {
  games = List.filled_by(21, seed => players.play(u32(seed), style))
  games.map(game => score(game, game.launch())).sorted()[10]
}

test "it pays to use every job, to ship, and to guess where a fault is" {
  set_time_limit(120s)
  expect stars(median_score(:hasty), true) == 1
  expect stars(median_score(:secretive), true) <= 2
  expect stars(median_score(:careless), true) <= 2
  steady = median_score(:steady)
  expect stars(steady, true) == 4
  expect median_score(:detective) >= steady + 5
}

test "most faults first surface somewhere other than their own part" {
  var far = 0, total = 0
  for seed in 0..20 {
    for complaint in players.play(u32(seed), :steady).complaints() {
      total += 1
      if complaint.letters[0].symptom.seen_in() != complaint.fault.part { far += 1 }
    }
  }

  expect far * 2 > total
}
