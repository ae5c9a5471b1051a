import ./notebook
import ./players { Style }
import ./reading
import ./session { Session }
import ./typing { last_reply, weeks }

test "the score adds up parts and cash, and takes off bugs and logging" {
  build = Build { parts: Part.all, faults: [:epoch, :torn_tick, :early_save], logged: [:clock] }
  expect score(Game.new(1), build) == 8 * 5 + 26 - 2 * 4 - 2 - 1
}

test "an unfinished product earns nothing for its cash, and two stars at best" (points: Int) {
  expect score(Game.new(1), Build { parts: workshop.prototype, faults: [], logged: [] }) == 0
  expect stars(points, false) <= 2
}

test stars {
  14, true => 1
  15, true => 2
  39, true => 2
  40, true => 3
  69, true => 3
  70, true => 4
  89, true => 4
  90, true => 5
}

test "with nothing released, quitting tells the bugs' lives and brings no review" {
  ending = last_reply(1, "{weeks(15)} quit")
  expect ending.starts_with("\n== The lives of the bugs ==") and ending.contains("\nBug 1: ")
  expect ending.ends_with("\nYou hand in the keys. Crumb is never released.\n")
  expect not ending.contains("Byte & Batter")
}

test "the prototype alone gets one star" {
  review = last_reply(1, "ship, quit")
  expect reading.unwrapped(review).contains("SCORE -16 [")
  expect review.ends_with("""

      [*    ] 1 star out of 5 (an unfinished product gets two at most)
      "The disk makes a serviceable coaster." The laundry expands upstairs.

    """)
}

test "the reviewer counts what's on the disk that they were sent" (seed: u32, launches: Bool) {
  set_time_limit(120s)
  (played, notes) = notebook.follow(seed, (_, _, _) => {})
  var session = copy played
  review = reading.unwrapped(session.respond(if launches { "launch" } else { "quit" }))
  sent: Build? = if launches { notes.disk(played.game) } else { notes.disks.last() }
  expect review.contains("Byte & Batter") == (sent is not none)
  disk = sent else return

  added = disk.parts.size - 4
  let_down = played.game.ledger.standing?.from
  loyal = notes.subscribers().count(baker => baker != let_down)
  kept = notes.endings.count(ending => ending.is_kept)
  lurking = disk.faults.count(fault => fault.kind == :timing and disk.logged.has(fault.part))
  met = disk.faults.size - lurking
  expect review.contains("reviews Crumb {if launches { "1.0" } else { "0.{notes.disks.size}" }} =")
  expect review.contains("prototype {added} x 5 ") and review.contains("stayed {loyal} x 5 ")
  expect review.contains("ran into {met} x -4 ")
    and review.contains("behind logging {lurking} x -2 ")
  expect review.contains("down by logging {disk.logged.size} x -1 ")
  expect review.contains("Promises kept {kept} x 3 ")
  expect review.contains(
    "SCORE {5 * (added + loyal) + 3 * kept - 4 * met - 2 * lurking - disk.logged.size} ["
  )
}

test "a finished product's review counts the weeks of wages that are left" (
  seed: u32,
  launches: Bool,
) {
  var session = Session.new(seed), weeks = 1
  while not session.respond("next").contains("Crumb is built.") { weeks += 1 }

  // To be reviewed after quitting, it has to be posted, and that eats into a week's wages.
  if not launches { _ = session.respond("ship") }
  left = 26 - weeks - if launches { 0 } else { 1 }
  bugs = session.game.workshop.bugs.size
  review = reading.unwrapped(session.respond(if launches { "launch" } else { "quit" }))
  expect review.contains("advertising {left} x 1 {left} ")
  expect review.contains("SCORE {8 * 5 + left - 4 * bugs} [")
}

fn median_score(style: Style) -> Int {
  games = List.filled_by(21, seed => players.play(u32(seed), style))
  games.map(game => score(game, game.launch())).sorted()[10]
}

test "it pays to use every job, to ship, and to guess where a fault is" {
  set_time_limit(120s)
  expect stars(median_score(:hasty), true) == 1
  expect stars(median_score(:secretive), true) <= 2
  expect stars(median_score(:careless), true) <= 2
  steady = median_score(:steady)
  expect stars(steady, true) == 4
  expect median_score(:detective) >= steady + 5
}

test "most faults first surface somewhere other than their own part" {
  var far = 0, total = 0
  for seed in 0..20 {
    for complaint in players.play(u32(seed), :steady).complaints() {
      total += 1
      if complaint.letters[0].symptom.seen_in() != complaint.fault.part { far += 1 }
    }
  }

  expect far * 2 > total
}
