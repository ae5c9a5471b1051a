// Seeded games with requests and promises, as a player types and reads them.
import ./reading { unwrapped }
import ./session { Session }
import ./typing { type_in, weeks }

const accounts_request: Text =
  "\nThierry wants accounts by Friday of week 6. Type \"deal\" to promise it.\n"

test "a request comes after three weeks, and is shown until the next" {
  var session = Session.new(1)
  for line in ["ship", "next", "next"] {
    expect not type_in(edit session, line).contains(" wants ")
  }

  for line in ["next", "status", "ship"] {
    expect type_in(edit session, line).contains(accounts_request)
  }

  expect not type_in(edit session, "next").contains(" wants ")
}

test "the last of the least built parts is asked for, by whoever has asked least" {
  var session = Session.new(1)
  expect type_in(edit session, "all tests, ship, {weeks(3)}")
    .contains("Thierry wants calendar by Friday of week 6.")
  status = type_in(edit session, weeks(3))
  expect status.contains("| 0 unsolved")
  expect status.contains("Mrs. Pym wants calendar by Friday of week 9.")
}

test "a part that can't be finished in time is passed over for the next" {
  var session = Session.new(129)
  expect unwrapped(type_in(edit session, "ship, {weeks(6)}"))
    .contains(`Big Sal wants calendar by Friday of week 9. Type "deal" to promise it.`)
}

test "if no part can be finished in time, a cure is asked for" {
  var session = Session.new(44)
  expect unwrapped(type_in(edit session, "ship, otto tests, {weeks(9)}"))
    .contains(`Ms. Voss wants complaint 1 fixed by Friday of week 12. Type "deal" to promise it.`)
}

test "if no part can be finished in time and nothing needs a cure, there's no request" {
  var session = Session.new(2)
  status = type_in(edit session, "ship, otto tests, {weeks(9)}")
  expect status.contains("| 0 unsolved") and not status.contains(" wants ")
  expect type_in(edit session, "deal") == nobody_waiting
}

test "a part that can only just be finished, with cleanup, is still asked for" {
  var session = Session.new(2)
  expect type_in(edit session, "ship, priya tests, {weeks(15)}")
    .contains("Mrs. Pym wants vans by Friday of week 18.")
  _ = type_in(
    edit session,
    "deal, mina features vans, otto cleanup ovens, priya cleanup orders, next",
  )
  expect type_in(edit session, "all features vans, next").contains("Priya finished vans!")
  expect type_in(edit session, "ship, otto deliver, next")
    .contains("You KEPT your promise to Mrs. Pym.")
}

test "in week 6 a cure is asked for, by the writer of the newest letter" {
  var session = Session.new(1)
  expect unwrapped(type_in(edit session, "ship, {weeks(5)} ship, next"))
    .contains(`Ms. Voss wants complaint 2 fixed by Friday of week 9. Type "deal" to promise it.`)
}

test "with no subscriber there's never a request" {
  var session = Session.new(1)
  _ = type_in(edit session, "all tests")
  for _ in 0..26 { expect not type_in(edit session, "next").contains(" wants ") }
}

test "a request needs $9,000 in the bank, and outlasts the stamps" {
  var richer = Session.new(1), poorer = Session.new(1)
  status = type_in(edit richer, "all tests, ship, {weeks(6)} {"ship, next,".repeat(5)} {weeks(13)}")
  expect richer.game.week == 24 and richer.game.cash == 9120 and status.contains(" wants ")
  expect type_in(edit richer, "ship").contains(" wants ")

  quiet = type_in(edit poorer, "all tests, ship, {weeks(6)} {"ship, next,".repeat(6)} {weeks(12)}")
  expect poorer.game.week == 24 and poorer.game.cash == 8720 and not quiet.contains(" wants ")
}

const nobody_waiting: Text = "Nobody is waiting for an answer.\n"

test "a deal is refused before a request comes, and after it has lapsed" {
  var session = Session.new(1)
  for line in ["", "ship", "next", "next", "next, next"] {
    expect type_in(edit session, "{line}, deal") == nobody_waiting
  }

  // A lapse costs nothing.
  expect not type_in(edit session, weeks(2)).contains("your promise")
  expect session.game.cash == 60_800 and session.game.market.has_subscriber(:thierry)
}

test "the status follows a promised part until it's in the post" {
  var session = Session.new(1)
  status = type_in(edit session, "ship, {weeks(3)} deal")
  expect status == type_in(edit session, "status") and not status.contains(" wants ")
  expect status.contains("\nPromised to Thierry by week 6: accounts (not ready).\n")
  expect type_in(edit session, "deal") == nobody_waiting
  expect type_in(edit session, "next").contains("by week 6: accounts (ready to ship).")
  expect type_in(edit session, "ship").contains("by week 6: accounts (in the post).")
}

test "a promise is broken if the disk isn't installed by the due week" {
  var session = Session.new(1)
  report = type_in(edit session, "ship, {weeks(3)} deal, {weeks(2)} ship, next")
  expect report.contains("""
    ring at once. Kindly remedy this.

      * You BROKE your promise to Thierry.

      .-- A note from Thierry, who CANCELS
      | You gave me your word, and it has sunk like a souffle. Adieu.

    $60,400 (20 weeks of wages) | 8 of 12 parts | 2 customers | 2 unsolved
    Ms. Voss wants complaint 2 fixed by Friday of week 9.
    """)
  expect unwrapped(type_in(edit session, "customers")).contains("Thierry 0.1 gone ")
  letters = type_in(edit session, "letters")
  expect letters.count("  .-- ") == 2 and letters.count("NEW complaint") == 2
}

test "a promise is kept if its baker installs the disk in the due week" {
  var session = Session.new(2)
  expect type_in(edit session, "ship, {weeks(3)}")
    .contains("Mrs. Pym wants accounts by Friday of week 6.")
  report = type_in(edit session, "deal, {weeks(2)} ship, next")
  expect report.contains("Mrs. Pym") and report.contains(" installed 0.2.")
  expect report.contains("""
      * You KEPT your promise to Mrs. Pym.

      .-- A note from Mrs. Pym, with $1,500
      | Just when you said! I have told the whole bus.

    $61,780 (
    """)
  expect report.contains("Mrs. Pym wants complaint 2 fixed by Friday of week 9.")
}

// Plays game 1 until Ms. Voss is promised a cure for a timing fault.
fn with_cure_promised() -> Session {
  var session = Session.new(1)
  expect type_in(edit session, "ship, {weeks(5)} ship, next, deal")
    .contains("Promised to Ms. Voss by week 9: complaint 2 (not ready).")
  session
}

test "logging that hides a fault doesn't keep a promise to cure it" {
  var session = with_cure_promised()
  expect type_in(edit session, "priya complaint 2, next").contains("VANISHED")
  expect type_in(edit session, "ship").contains("complaint 2 (not ready).")
  report = type_in(edit session, weeks(2))
  expect report.contains("You BROKE your promise to Ms. Voss.")
  expect report.contains("$52,800 (") and report.contains("| 5 customers |")
  expect not session.game.market.has_subscriber(:voss)

  // Thierry let his request lapse in week 3, and it still counts as one that he made.
  expect report.contains("Mrs. Pym wants orders by Friday of week 12.")
}

test "a request that's waiting when the game ends costs nothing" {
  var session = Session.new(1)
  review = unwrapped(type_in(edit session, "ship, {weeks(3)} quit"))
  expect review.contains("Promises kept 0 x 3 0 ") and review.contains("SCORE -6 [")
  expect not review.contains("Your promises")
}

test "a promise that stands at quit is broken, and its baker is gone before the review" {
  var session = Session.new(1)
  review = unwrapped(type_in(edit session, "ship, {weeks(3)} deal, quit"))
  expect review.contains("= * Thierry, accounts by week 6: broken. == Byte & Batter")
  expect review.contains("Customers who stayed 1 x 5 5 Promises kept 0 x 3 0 ")
  expect review.contains("SCORE -11 [")
}

test "a baker who leaves at the end runs no old copy in the stories" {
  var session = Session.new(1)
  review = unwrapped(type_in(edit session, "ship, next, next, priya complaint 1, next, deal, quit"))
  expect review.contains("It lives on in the old copies run by Mrs. Pym.")
}

test "a launch breaks a standing promise, unless the launch is refused" {
  var session = with_cure_promised()
  expect type_in(edit session, "launch").starts_with("Crumb isn't finished.")
  expect type_in(edit session, "status").contains("Promised to Ms. Voss")

  _ = type_in(edit session, "{weeks(9)} deal")
  promise = session.game.ledger.standing else panic("there's a request in week 15")
  review = unwrapped(type_in(edit session, "launch"))
  expect review.contains("* Ms. Voss, complaint 2 by week 9: broken. * {promise.from.title}, ")
  expect review.contains(" by week 18: broken. == Byte & Batter reviews Crumb 1.0")
  expect not session.game.market.has_subscriber(promise.from)
}

test "a promise that was kept is listed, and scores three points" {
  var session = Session.new(2)
  review = unwrapped(type_in(edit session, "ship, {weeks(3)} deal, {weeks(2)} ship, next, quit"))
  expect review.contains("* Mrs. Pym, accounts by week 6: kept.")
  expect review.contains("Promises kept 1 x 3 3 ")
}

const nothing_to_deliver: Text = "There's nothing to deliver yet.\n"
const one_person: Text = "One person can carry a disk.\n"

// Plays game 1 until the part that Thierry was promised is in the post.
fn with_part_posted() -> Session {
  var session = Session.new(1)
  _ = type_in(edit session, "ship, {weeks(3)} deal, next, ship")
  session
}

test "a delivery is refused until the promise is in the post, whoever is sent" {
  var session = Session.new(1)
  for lines in ["", "ship, {weeks(3)}", "deal", "next"] {
    expect type_in(edit session, "{lines}, otto deliver") == nothing_to_deliver
    expect type_in(edit session, "all deliver") == nothing_to_deliver
  }
}

test "one person delivers to the baker alone, and then goes back to their job" {
  var session = with_part_posted()
  expect type_in(edit session, "all deliver") == one_person
  plan = type_in(edit session, "otto deliver")
  expect unwrapped(plan)
    == "Next week: Mina builds ovens Otto delivers to Thierry Priya builds pantry"
  expect type_in(edit session, "mina deliver") == one_person
  expect type_in(edit session, "otto deliver") == plan

  report = type_in(edit session, "next")
  expect report.contains("Otto called on Thierry with a disk")
  expect report.contains("You KEPT your promise to Thierry.")
  expect report.contains("$64,780 (") and report.contains(" Otto builds ")
  customers = unwrapped(type_in(edit session, "customers"))
  expect customers.contains("Thierry 0.2 ") and customers.contains("Mrs. Pym 0.1 ")
  expect type_in(edit session, "otto deliver") == nothing_to_deliver
  expect unwrapped(type_in(edit session, "quit")).contains("Promises kept 1 x 3 3 ")
}

test "a cure that's delivered brings the usual postcard" {
  var session = with_cure_promised()
  expect type_in(edit session, "otto tests money, next").contains("complaint 2 (ready to ship).")
  report = type_in(edit session, "ship, otto deliver, next")
  expect session.game.market.customers[:voss].version == 2
  expect report.contains("A postcard from Ms. Voss, about complaint 2")
  expect report.contains("You KEPT your promise to Ms. Voss.")
  expect report.contains("$56,700 (") and report.contains(" Otto tests storage\n")
}

test "a release from before the fault was planted is no cure to deliver" {
  var session = with_cure_promised()
  expect not session.game.market.releases[0].build.faults.has(session.game.complaints()[1].fault)
  expect type_in(edit session, "otto deliver") == nothing_to_deliver
  expect type_in(edit session, "otto tests money, next, otto deliver") == nothing_to_deliver

  var masked = with_cure_promised()
  expect type_in(edit masked, "priya complaint 2, next, ship, otto deliver") == nothing_to_deliver
}

test "a job for the courier calls the delivery off, unless it's refused" {
  var session = with_part_posted()
  expect type_in(edit session, "otto deliver, mina tests, otto features vans, status")
    .contains("Otto delivers to Thierry")
  expect not type_in(edit session, each("otto tests", "all features")).contains("delivers")
  expect type_in(edit session, "mina deliver").contains("Mina delivers to Thierry")
}

test "a named target waits for the courier" {
  var session = with_part_posted()
  (job, task) = each(
    ("features pantry", "builds pantry"),
    ("tests money", "tests money"),
    ("cleanup clock", "cleans up clock"),
    ("complaint 1 in clock", "chases complaint 1 in clock"),
  )
  expect type_in(edit session, "otto {job}, otto deliver, next").contains(" Otto {task}\n")
}

test "a courier chooses afresh if a colleague has dealt with their target" {
  var session = with_part_posted()
  (job, deed, task) = each(
    ("cleanup clock", "Priya cleaned up clock", "cleans up money"),
    ("complaint 1", "FIXED", "has NOTHING TO DO"),
  )
  report = unwrapped(type_in(edit session, "otto {job}, priya {job}, otto deliver, next"))
  expect report.contains(deed) and report.contains(" Otto {task} ")
}

test "a delivery and a house call don't both install the same disk" {
  var session = with_cure_promised()
  _ = type_in(edit session, "otto tests money, next, ship")
  expect type_in(edit session, "mina complaint 2")
    .contains("Mina makes a house call for complaint 2")
  expect unwrapped(type_in(edit session, "otto deliver, next"))
    .contains("Otto found the job already done")
  expect session.game.ledger.kept_count() == 1
}

test "a courier whose own house call is made needless doesn't go back to it" {
  var session = with_cure_promised()
  report =
    type_in(edit session, "otto tests money, next, ship, otto complaint 2, otto deliver, next")
  expect session.game.complaints()[1].status == :closed
  expect report.contains(" Otto chases complaint ") and not report.contains("chases complaint 2")
}

test "the help tells of deals and deliveries, and warns of the due Friday" {
  var session = Session.new(1)
  help = unwrapped(type_in(edit session, "help"))
  expect help.contains(" deal promise ") and help.contains(" WHO deliver ")
  expect help.contains("A disk posted on the due Friday is too late")
}

test "a disk that's posted on the due Friday is too late" {
  var session = Session.new(1)
  expect type_in(edit session, "ship, {weeks(3)} deal, {weeks(3)}")
    .contains("You BROKE your promise")
  expect type_in(edit session, "ship, otto deliver") == nothing_to_deliver
  expect not type_in(edit session, "next").contains("your promise")
}
