import ./planning { Lead }
import ./workshop { Fix, Stamp }

test "a story tells of a birth, and of a death or survival" {
  game = Game.new(1)
  bug = Bug { fault: :torn_tick, origin: :building(Stamp { week: 2, who: :mina }, :ovens) }
  opening = "A timing fault, born in week 2, when Mina bent the code to fit ovens. Nobody ever wrote about it."
  launched = Build { parts: [:clock], faults: [:torn_tick], logged: [:clock] }
  expect story(game, bug, launched) == "{opening} It's ALIVE in 1.0, asleep under the logging."
  expect story(game, bug, none) == "{opening} It's still ALIVE, on a hard disk above the laundry."
  fix = Fix { stamp: Stamp { week: 5, who: :otto }, method: :tests }
  expect story(game, Bug { ..bug, fix }, none) == "{opening} Otto caught it with a test in week 5."
}

test "a story follows a bug through its releases, its letters and its pursuit" {
  var game = Game.new(1)
  game.ship()
  while game.complaints().is_empty() { game.next_week() }
  game.assign([:priya], :complaints(Lead { number: 1 }))
  while game.complaints()[0].status == :open { game.next_week() }
  expect story(game, game.workshop.bug(game.complaints()[0].fault), none)
    == "A subtle fault, born during your famous weekend. It went out in 0.1. "
      + "In week 2 it surfaced in recipes, as complaint 1. Priya tracked it down in week 3. "
      + "It lives on in the old copies run by Mrs. Pym and Thierry."
}

expect versions([0, 1]) == "0.1 and 0.2"
expect versions([0, 1, 2]) == "0.1 to 0.3"
expect versions([0, 2, 3]) == "0.1, 0.3 and 0.4"

expect route(Symptom { fault: :noon, trail: [:clock, :calendar, :vans] })
  == "in vans, by way of calendar"
