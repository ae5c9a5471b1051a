// Whole games, typed by a player who chooses at random and makes mistakes. The checks read what's
// printed, and compare it with the game's secrets.
import ./bakers { Baker }
import ./faults { Fault }
import ./players { play_at_random }
import ./reading { dependents, unwrapped }
import ./typing { last_reply, type_in, weeks }

test "each printed letter describes a fault in its writer's version, seen at or above its part" (
  seed: u32,
) {
  set_time_limit(120s)

  // The model: the printed map, the faults on each disk that was posted, and the disk that each
  // baker last installed.
  links = reading.links_on_map(Session.new(seed).opening())
  var disks = List<List<Fault>>(), installed = Map<Baker, Int>()
  _ = play_at_random(seed, (before, _, after, reply) => {
    if reply.contains("release notes") and after.cash < before.cash {
      disks.push(
        before.workshop.bugs
          .filter(bug => bug.fix is none and before.workshop.is_finished(bug.fault.part))
          .map(bug => bug.fault)
      )
    }

    if after.week == before.week { return }
    for event in after.news() {
      if event is :heard(:joined(baker) | :installed(baker)) { installed[baker] = disks.size }
    }

    letters = unwrapped(reply)
      .split_text(".-- ")
      .list()[1..]
      .filter(sheet => not sheet.starts_with("A postcard") and not sheet.starts_with("A note"))
    expect letters.size == after.market.letters.size - before.market.letters.size
    for letter in letters {
      [writer] = Baker.all.filter(baker => letter.contains("from {baker.title} ("))
        else panic("unsigned: {letter}")
      expect letter.contains("(running 0.{installed[writer]})")
      expect disks[installed[writer] - 1].any(fault => {
        dependents(links, fault.part)
          .any(part => letter.contains(" my {part.output} {fault.effect}"))
      })
    }
  })
}

test "no cause is printed until its fault is fixed, and the review tells them all" (
  seed: u32,
  ending: Bool,
) {
  set_time_limit(120s)
  var session = play_at_random(seed, (_, _, after, reply) => {
    page = unwrapped(reply)
    for bug in after.workshop.bugs {
      if bug.fix is not none { continue }
      expect not page.contains(bug.fault.cause)

      // Until someone writes in, there's no word of what it does either.
      if after.market.complaint_number(bug.fault) is none {
        expect not page.contains(bug.fault.effect)
      }
    }
  })

  review = unwrapped(session.respond(if ending { "launch" } else { "quit" }))
  expect session.is_over
  for fault in Fault.all {
    is_planted = session.game.workshop.bugs.any(bug => bug.fault == fault)
    expect review.count(fault.cause) == if is_planted { 1 } else { 0 }
  }

  expect review.count("ALIVE") == session.game.workshop.bugs.count(bug => bug.fix is none)
}

test "no page names a complaint before its first letter, except to point down to it" (seed: u32) {
  set_time_limit(120s)
  var shown = 0  // The player has seen the first letter of this many complaints.
  _ = play_at_random(seed, (_, _, _, reply) => {
    pieces = unwrapped(reply).split_text("omplaint ").list()
    for at in 1..pieces.size {
      digits = pieces[at][..pieces[at].skip(0, ascii_set("0123456789"))]
      number = digits.to_int() else continue
      if pieces[at - 1].ends_with(".-- NEW c") { shown = max(shown, number) }
      points_down = pieces[at].starts_with("{number}, below.")
      expect points_down == (number > shown)
      if points_down { expect reply.contains(".-- NEW complaint {number},") }
    }
  })
}

test "the inbox never rules out the guilty part, or calls the wrong fault a timing fault" (
  seed: u32,
) {
  set_time_limit(120s)
  _ = play_at_random(seed, (before, _, after, _) => {
    if after.week == before.week { return }
    for complaint in after.complaints() {
      expect complaint.suspects(after.workshop).has(complaint.fault.part)
      if complaint.status == :vanished { expect complaint.fault.kind == :timing }
    }
  })
}

test "replies are whole lines that fit a terminal, and only a move changes the game" (seed: u32) {
  set_time_limit(120s)
  var session = play_at_random(seed, (before, line, after, reply) => {
    expect fits(reply)
    was_move = line != "status" and (reply.contains("Next week:") or reply.contains("last Friday"))
    if not was_move { expect is_unchanged(before, after) }
  })

  expect not session.is_over
  for line in ["letters", "launch"] { expect fits(session.respond(line)) }
  expect fits(Session.new(seed).opening())
}

test "no page has two marks of punctuation where one should be" (seed: u32) {
  set_time_limit(120s)
  var session = play_at_random(seed, (_, _, _, reply) => check_punctuation(reply))
  for line in ["letters", "releases", "launch"] { check_punctuation(session.respond(line)) }
  check_punctuation(Session.new(seed).opening())
}

fn check_punctuation(page: Str) {
  // The inbox begins each quote with an ellipsis.
  for line in page.replace("\"...", "\"").lines() {
    for marks in ["..", "!.", "?.", ",.", ",,"] { expect not line.contains(marks) }
  }
}

fn is_unchanged(before: Game, after: Game) -> Bool {
  after.week == before.week
    and after.cash == before.cash
    and after.plan() == before.plan()
    and after.ledger == before.ledger
    and after.workshop.bugs == before.workshop.bugs
    and after.market.releases == before.market.releases
}

fn fits(page: Str) -> Bool {
  (page.is_empty() or page.ends_with("\n")) and page.lines().all(line => line.char_count() <= 80)
}

test "fixes that aren't shipped make no difference to any customer" (seed: u32) {
  set_time_limit(120s)
  var idle = Session.new(seed)
  _ = type_in(edit idle, "{weeks(10)} ship")

  var busy = copy idle
  _ = type_in(edit busy, "mina cleanup, otto tests, priya complaints")
  while idle.game.can_pay_wages() {
    _ = idle.respond("next")
    _ = busy.respond("next")
    expect busy.game.market.letters == idle.game.market.letters
    expect busy.game.market.customers == idle.game.market.customers
  }

  expect busy.game.workshop.bugs.any(bug => bug.fix is not none)
}

test "a move that can't be paid for, or comes too soon, is refused in words" {
  var session = Session.new(1)
  expect session.respond("launch").starts_with("Crumb isn't finished.") and not session.is_over
  _ = type_in(edit session, weeks(26))
  expect session.respond("next").starts_with("You can't pay for another week.")
  expect session.respond("ship") == "You can't afford the stamps.\n"
  expect session.respond("launch").contains("reviews Crumb 1.0") and session.is_over
}

test "the pile of letters has just those that came in, under their weeks" (seed: u32) {
  set_time_limit(120s)
  var pile = ""
  var session = play_at_random(seed, (before, _, after, reply) => {
    if after.week == before.week { return }
    sheets = reply.split_text("\n\n")
      .filter(block => block.starts_with("  .-- ") and not block.contains("A postcard"))
      .filter(block => not block.contains("A note"))
    if not sheets.is_empty() { pile.add("\nWeek {after.week}\n") }
    for sheet in sheets { pile.add("\n{sheet}\n") }
  })

  expect session.respond("letters")
    == if pile.is_empty() { "Nobody has written yet.\n" } else { pile }
}

fn shows_plan(reply: Str, mina: Str, otto: Str, priya: Str) -> Bool {
  reply.ends_with("Next week: Mina {mina}\n           Otto {otto}\n           Priya {priya}\n")
}

test "the plan warns of builders whose part will be finished, when there's no other" {
  var session = Session.new(1)
  plan = type_in(edit session, weeks(9))
  expect shows_plan(plan, "builds orders", "has NOTHING TO DO", "has NOTHING TO DO")
  report = type_in(edit session, "otto tests, next")
  expect report.contains("Mina finished orders!") and report.contains("Otto wrote tests")
  expect report.contains("Priya had nothing to do")
}

test "a builder whose part will be finished takes another, even if the player named it" {
  var session = Session.new(1)
  plan = type_in(edit session, weeks(12) + each("", "priya features invoices"))
  expect shows_plan(plan, "builds invoices", "builds vans", "builds vans")
  report = session.respond("next")
  expect report.contains("Mina finished invoices!")
  expect report.contains("Otto worked on vans (33%)")
  expect report.contains("Priya worked on vans (50%)")
}

test "the plan counts a tangle, and a cleanup of it earlier in the week" {
  var session = Session.new(1)
  plan = type_in(edit session, "{weeks(8)} priya tests, next, mina tests, next, priya features")
  expect session.game.workshop.percent_built(:orders) == 86
  expect plan.ends_with("Otto builds orders\n           Priya builds orders\n")
  replanned = session.respond("mina cleanup money")
  expect shows_plan(replanned, "cleans up money", "builds orders", "has NOTHING TO DO")
  expect session.respond("next").contains("Otto finished orders!")
}

test "stamps that would take the last week's wages are refused" {
  var session = Session.new(1)
  _ = type_in(edit session, "all tests, {weeks(25)}")
  expect session.game.cash == 3000
  expect session.respond("ship") == "The stamps would leave too little for next week's wages.\n"
  expect session.respond("releases") == "You haven't shipped anything.\n"
  expect session.respond("next").contains("== Friday of week 26 ==")
}

test "stamps that leave just the wages are sold, but not twice in a Friday" {
  var session = Session.new(1)
  _ = type_in(edit session, "all tests, {weeks(19)} ship, next, ship, {weeks(5)}")
  expect session.game.cash == 3400
  expect session.respond("ship").contains("== Crumb 0.3: release notes")
  expect session.game.cash == 3000
  expect session.respond("ship")
    == "You've shipped once this Friday, and the post office has closed.\n"
  expect session.respond("next").contains("== Friday of week 26 ==")
}

test "a search isn't lost in a part that the map calls tidy, though it can be in a messy one" {
  var session = Session.new(5)
  map = type_in(edit session, "ship, {weeks(5)} ship, {weeks(2)} map")
  code = reading.map_column(map, "CODE")
  expect code[:accounts].starts_with("tidy") and code[:recipes].starts_with("messy")

  report = unwrapped(type_in(edit session, "all complaints, next"))
  expect report.contains("Mina took up complaint 1. The mess in recipes made the logs unreadable.")
  expect report.contains(
    "Otto took up complaint 2. There it was, in accounts! "
      + "FIXED: a password was compared only as far as it had been typed."
  )
}

test "a fix points down to a complaint whose first letter is in the same report" {
  report = unwrapped(last_reply(4, "ship, next, all tests, next"))
  (work, letters) = report.cut_text(".-- NEW complaint 1,")
  expect work.contains("That explains the new complaint 1, below.") and letters is not none
}

test "one report can explain both a new complaint and an older one" {
  report = unwrapped(last_reply(272, "ship, next, all tests, next"))
  expect report.contains("That explains the new complaint 2, below. * Otto ")
  expect report.contains("That explains complaint 1. * Priya ")
}

test "an order with no job, or an unknown one, is told of all five" {
  expect last_reply(1, each("otto", "otto dance", "all dance"))
    == "Which job? There's features, tests, cleanup, complaints and deliver.\n"
}

test "a cause that ends in an abbreviation has one full stop, in the report and in its story" {
  var session = Session.new(4)
  report = type_in(edit session, "ship, next, all tests, next")
  expect unwrapped(report).contains(
    "Otto wrote tests for clock, and some failed. FIXED: twelve hours were added to 12 p.m. "
      + "That explains the new complaint 1, below."
  )
  expect session.respond("quit").contains("\nBug 2: in clock, twelve hours were added to 12 p.m.\n")
}
