// Seeded games with requests and promises, as a player types and reads them.
import ./reading { unwrapped }
import ./session { Session }

// Plays lines that are separated by commas, and returns the last reply.
fn Session.play(edit self, lines: Str) -> Text {
  var reply = ""
  for line in lines.split(',') {
    if not line.is_blank() { reply = @respond(line) }
  }

  reply
}

fn weeks(count: Int) -> Text { "next,".repeat(count) }

const accounts_request: Text =
  "\nThierry wants accounts by Friday of week 6. Type \"deal\" to promise it.\n"

test "a request comes after three weeks, and is shown until the next" {
  var session = Session.new(1)
  for line in ["ship", "next", "next"] { expect not session.play(line).contains(" wants ") }
  for line in ["next", "status", "ship"] { expect session.play(line).contains(accounts_request) }
  expect not session.play("next").contains(" wants ")
}

test "the last of the least built parts is asked for, by whoever has asked least" {
  var session = Session.new(1)
  expect session.play("all tests, ship, {weeks(3)}")
    .contains("Thierry wants calendar by Friday of week 6.")
  status = session.play(weeks(3))
  expect status.contains("| 0 unsolved")
  expect status.contains("Mrs. Pym wants calendar by Friday of week 9.")
}

test "in week 6 a cure is asked for, by the writer of the newest letter" {
  var session = Session.new(1)
  expect unwrapped(session.play("ship, {weeks(5)} ship, next"))
    .contains(`Ms. Voss wants complaint 2 fixed by Friday of week 9. Type "deal" to promise it.`)
}

test "with no subscriber there's never a request" {
  var session = Session.new(1)
  _ = session.play("all tests")
  for _ in 0..26 { expect not session.play("next").contains(" wants ") }
}

test "a request needs $9,000 in the bank, and outlasts the stamps" {
  var richer = Session.new(1), poorer = Session.new(1)
  status = richer.play("all tests, ship, {weeks(6)} {"ship, next,".repeat(5)} {weeks(13)}")
  expect richer.game.week == 24 and richer.game.cash == 9120 and status.contains(" wants ")
  expect richer.play("ship").contains(" wants ")

  quiet = poorer.play("all tests, ship, {weeks(6)} {"ship, next,".repeat(6)} {weeks(12)}")
  expect poorer.game.week == 24 and poorer.game.cash == 8720 and not quiet.contains(" wants ")
}
