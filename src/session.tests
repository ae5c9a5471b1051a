// Whole games, typed by a player who chooses at random and makes mistakes. The checks read what's
// printed, and compare it with the game's secrets.
import ./bakers { Baker }
import ./complaints
import ./faults { Fault }
import ./players { play_at_random }
import ./reading { dependents, unwrapped }

test "each printed letter describes a fault in its writer's version, seen at or above its part" (
  seed: u32,
) {
  set_time_limit(120s)

  // The model: the printed map, the faults on each disk that was posted, and the disk that each
  // baker last installed.
  links = reading.links_on_map(Session.new(seed).opening())
  var disks = List<List<Fault>>(), installed = Map<Baker, Int>()
  _ = play_at_random(seed, (before, _, after, reply) => {
    if reply.contains("release notes") and after.cash < before.cash {
      disks.push(
        before.workshop.bugs
          .filter(bug => bug.fix is none and before.workshop.is_finished(bug.fault.part))
          .map(bug => bug.fault)
      )
    }

    if after.week == before.week { return }
    for event in after.news() {
      if event is :heard(:joined(baker) | :installed(baker)) { installed[baker] = disks.size }
    }

    letters = unwrapped(reply)
      .split_text(".-- ")
      .list()[1..]
      .filter(sheet => not sheet.starts_with("A postcard") and not sheet.starts_with("A note"))
    expect letters.size == after.market.letters.size - before.market.letters.size
    for letter in letters {
      [writer] = Baker.all.filter(baker => letter.contains("from {baker.title} ("))
        else panic("unsigned: {letter}")
      expect letter.contains("(running 0.{installed[writer]})")
      expect disks[installed[writer] - 1].any(fault => {
        dependents(links, fault.part)
          .any(part => letter.contains(" my {part.output} {fault.effect}"))
      })
    }
  })
}

test "no cause is printed until its fault is fixed, and the review tells them all" (
  seed: u32,
  ending: Bool,
) {
  set_time_limit(120s)
  var session = play_at_random(seed, (_, _, after, reply) => {
    page = unwrapped(reply)
    for bug in after.workshop.bugs {
      if bug.fix is not none { continue }
      expect not page.contains(bug.fault.cause)

      // Until someone writes in, there's no word of what it does either.
      if complaints.letters_about(after.market, bug.fault).is_empty() {
        expect not page.contains(bug.fault.effect)
      }
    }
  })

  review = unwrapped(session.respond(if ending { "launch" } else { "quit" }))
  expect session.is_over
  for fault in Fault.all {
    is_planted = session.game.workshop.bugs.any(bug => bug.fault == fault)
    expect review.count(fault.cause) == if is_planted { 1 } else { 0 }
  }

  expect review.count("ALIVE") == session.game.workshop.bugs.count(bug => bug.fix is none)
}

test "no page names a complaint before its first letter, except to point down to it" (seed: u32) {
  set_time_limit(120s)
  var shown = 0  // The player has seen the first letter of this many complaints.
  _ = play_at_random(seed, (_, _, _, reply) => {
    pieces = unwrapped(reply).split_text("omplaint ").list()
    for at in 1..pieces.size {
      digits = pieces[at][..pieces[at].skip(0, ascii_set("0123456789"))]
      number = digits.to_int() else continue
      if pieces[at - 1].ends_with(".-- NEW c") { shown = max(shown, number) }
      points_down = pieces[at].starts_with("{number}, below.")
      expect points_down == (number > shown)
      if points_down { expect reply.contains(".-- NEW complaint {number},") }
    }
  })
}

test "the inbox never rules out the guilty part, or calls the wrong fault a timing fault" (
  seed: u32,
) {
  set_time_limit(120s)
  _ = play_at_random(seed, (before, _, after, _) => {
    if after.week == before.week { return }
    for complaint in after.complaints() {
      expect complaint.suspects(after.workshop).has(complaint.fault.part)
      if complaint.status == :vanished { expect complaint.fault.kind == :timing }
    }
  })
}

test "replies are whole lines that fit a terminal, and only a move changes the game" (seed: u32) {
  set_time_limit(120s)
  var session = play_at_random(seed, (before, line, after, reply) => {
    expect fits(reply)
    was_move = line != "status" and (reply.contains("Next week:") or reply.contains("last Friday"))
    if not was_move { expect is_unchanged(before, after) }
  })

  expect not session.is_over
  for line in ["letters", "launch"] { expect fits(session.respond(line)) }
  expect fits(Session.new(seed).opening())
}

test "no page has two marks of punctuation where one should be" (seed: u32) {
  set_time_limit(120s)
  var session = play_at_random(seed, (_, _, _, reply) => check_punctuation(reply))
  for line in ["letters", "releases", "launch"] { check_punctuation(session.respond(line)) }
  check_punctuation(Session.new(seed).opening())
}

fn check_punctuation(page: Str) {
  // The inbox begins each quote with an ellipsis.
  for line in page.replace("\"...", "\"").lines() {
    for marks in ["..", "!.", "?.", ",.", ",,"] { expect not line.contains(marks) }
  }
}

fn is_unchanged(before: Game, after: Game) -> Bool {
  after.week == before.week
    and after.cash == before.cash
    and after.plan() == before.plan()
    and after.ledger == before.ledger
    and after.workshop.bugs == before.workshop.bugs
    and after.market.releases == before.market.releases
}

fn fits(page: Str) -> Bool {
  (page.is_empty() or page.ends_with("\n")) and page.lines().all(line => line.char_count() <= 80)
}

test "the pile of letters has just those that came in, under their weeks" (seed: u32) {
  set_time_limit(120s)
  var pile = ""
  var session = play_at_random(seed, (before, _, after, reply) => {
    if after.week == before.week { return }
    sheets = reply.split_text("\n\n")
      .filter(block => block.starts_with("  .-- ") and not block.contains("A postcard"))
      .filter(block => not block.contains("A note"))
    if not sheets.is_empty() { pile.add("\nWeek {after.week}\n") }
    for sheet in sheets { pile.add("\n{sheet}\n") }
  })

  expect session.respond("letters")
    == if pile.is_empty() { "Nobody has written yet.\n" } else { pile }
}
