import ./session { Session }
import ./typing { last_reply, type_in, weeks }

test "an order with no job, or an unknown one, is told of all five" {
  expect last_reply(1, each("otto", "otto dance", "all dance"))
    == "Which job? There's features, tests, cleanup, complaints and deliver.\n"
}

test "a complaint that's named in words, or a command with a word too many, gets advice" {
  expect last_reply(1, "priya complaint one")
    == "Name a complaint by its number, as in \"priya complaint 2\".\n"
  expect last_reply(1, "next 2")
    == "That command has too many words. Type \"help\" to see how it goes.\n"
}

test "a job on a part that's finished, blocked or not begun is refused in words" {
  var session = Session.new(1)
  expect session.respond("mina features clock") == "The clock part is finished already.\n"
  expect session.respond("mina features orders")
    == "Work on orders has to wait for money and pantry.\n"
  expect session.respond("otto tests vans") == "There's no code in vans yet.\n"
}

test "a job on a complaint that's missing, fixed or closed is refused in words" {
  var session = Session.new(1)
  expect session.respond("priya complaint 1")
    == "There's no such complaint. Type \"inbox\" to see them.\n"
  expect type_in(edit session, "ship, n, n, priya complaint 1, n, priya complaint 1")
    == "That one is fixed, but there's nothing to give them until you ship.\n"
  expect type_in(edit session, "ship, n, priya complaint 1") == "That complaint is closed.\n"
}

test "a move that can't be paid for, or comes too soon, is refused in words" {
  var session = Session.new(1)
  expect session.respond("launch").starts_with("Crumb isn't finished.") and not session.is_over
  _ = type_in(edit session, weeks(26))
  expect session.respond("next").starts_with("You can't pay for another week.")
  expect session.respond("ship") == "You can't afford the stamps.\n"
  expect session.respond("launch").contains("reviews Crumb 1.0") and session.is_over
}

test "stamps that would take the last week's wages are refused" {
  var session = Session.new(1)
  _ = type_in(edit session, "all tests, {weeks(25)}")
  expect session.game.cash == 3000
  expect session.respond("ship") == "The stamps would leave too little for next week's wages.\n"
  expect session.respond("releases") == "You haven't shipped anything.\n"
  expect session.respond("next").contains("== Friday of week 26 ==")
}

test "stamps that leave just the wages are sold, but not twice in a Friday" {
  var session = Session.new(1)
  _ = type_in(edit session, "all tests, {weeks(19)} ship, next, ship, {weeks(5)}")
  expect session.game.cash == 3400
  expect session.respond("ship").contains("== Crumb 0.3: release notes")
  expect session.game.cash == 3000
  expect session.respond("ship")
    == "You've shipped once this Friday, and the post office has closed.\n"
  expect session.respond("next").contains("== Friday of week 26 ==")
}
