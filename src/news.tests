// The weekly reports of whole random games, as a player reads them.
import ./notebook
import ./product { Part, Web }
import ./reading
import ./session { Session }
import ./typing { last_reply, type_in, weeks }
import ./workshop

test "the reports tell of every install, fix, finished part and piece of logging" (seed: u32) {
  set_time_limit(120s)
  _ = notebook.follow(seed, (_, notes, game) => {
    expect notes.runs
      == Map.of_pairs(game.market.customers.map((baker, customer) => (baker, customer.version + 1)))
    expect notes.subscribers() == game.market.subscribers()
    expect Set.of(notes.finished)
      == Set.of(Part.all.filter(part => game.workshop.is_finished(part)))
    expect Set.of(notes.logged) == Set.of(game.workshop.logged)
    for bug in game.workshop.bugs {
      chore = notes.fix_of(bug.fault)
      expect chore?.week == bug.fix?.stamp.week and chore?.who == bug.fix?.stamp.who
    }
  })
}

test "a postcard comes just when someone installs the fix for a fault that they wrote about" (
  seed: u32,
) {
  set_time_limit(120s)
  _ = notebook.follow(seed, (before, notes, _) => {
    for baker in Baker.all {
      cured = before.letters.filter(letter => {
        letter.from == baker
          and before.is_exposed(baker, letter.fault)
          and not notes.is_exposed(baker, letter.fault)
      })

      postcards = notes.postcards.filter(card => card.week == notes.week and card.from == baker)
      expect postcards.size == min(cured.size, 1)
      expect postcards.all(card => cured.any(letter => letter.number == card.number))
    }
  })
}

test "each fault has one complaint number, and each letter's writer runs that fault" (seed: u32) {
  set_time_limit(120s)
  var faults = List<Fault>()
  _ = notebook.follow(seed, (before, notes, _) => {
    for letter in notes.letters[before.letters.size..] {
      faults.push_unique(letter.fault)
      expect faults.get(letter.number - 1) == letter.fault
      expect notes.is_exposed(letter.from, letter.fault)
    }
  })
}

test "what the logs are said to show agrees with the letters that had come in" (seed: u32) {
  set_time_limit(120s)
  _ = notebook.follow(seed, (before, notes, game) => {
    for search in notes.searches[before.searches.size..] {
      fault = before.fault_behind(search.number)
      trails = game.market.letters[..before.letters.size]
        .filter(letter => letter.symptom.fault == fault)
        .map(letter => letter.symptom.trail)
      is_on_a_trail = trails.any(trail => trail.has(search.part))
      expect (search.finding == :innocent) == (not is_on_a_trail)
      expect (search.finding == :vanished) == (is_on_a_trail and fault.kind == :timing)
      if search.finding == :found { expect search.part == fault.part }
      if search.finding is :pointer(lower) {
        expect trails.any(
          trail => trail.find(lower) is some(at) and trail.get(at + 1) == search.part
        )
      }
    }
  })
}

test "a fix is said to explain its own complaint, and no other" (seed: u32) {
  set_time_limit(120s)
  _ = notebook.follow(seed, (before, notes, _) => {
    for chore in notes.chores[before.chores.size..] {
      if chore.text.contains(" took up complaint ") { continue }
      for fix in chore.text.split_text("FIXED: ").list()[1..] {
        [fault] = Fault.all.filter(fault => fix.starts_with(fault.cause)) else panic("what's {fix}")
        letter = notes.letters_about(fault).first()
        remark = match letter {
          none => ""
          some(first) if before.letters.has(first) => " That explains complaint {first.number}."
          some(first) => " That explains the new complaint {first.number}, below."
        }

        expect fix.trim() == reading.with_one_stop(fault.cause) + remark
      }
    }
  })
}

test "each report of building gives the progress, and the tangles that slowed it" (seed: u32) {
  set_time_limit(120s)
  web = Web.new(seed)
  var progress = Map.of(Part.all, part => (part, 0))
  var mess = Map.of(Part.all, part => (part, if workshop.prototype.has(part) { 4 } else { 0 }))
  (_, notes) = notebook.follow(seed, (_, _, _) => {})
  for chore in notes.chores {
    who = chore.who
    for part in Part.all {
      if chore.text.contains(" cleaned up {part.name}.") { mess[part] = 0 }
      if not ["worked on", "finished"].any(verb => chore.text.contains(" {verb} {part.name}")) {
        continue
      }

      tangles = web.needs(part).filter(used => mess[used] >= 6)
      progress[part] += who.pace - tangles.size
      mess[part] += who.mess
      percent = progress[part] * 100 / part.effort
      drag = if tangles == [] { "" } else { ", cursing the tangle in {product.names(tangles)}" }
      expect chore.text
        == if percent < 100 {
          "{who.title} worked on {part.name} ({percent}%){drag}."
        } else {
          "{who.title} finished {part.name}! Crumb can now do {part.output}."
        }
    }
  }
}

test "a tangle that slowed the work is reported, though it's cleaned up later in the week" {
  var game = Game.new(1)
  for _ in 0..7 { game.next_week() }
  game.assign([:priya], :cleanup(:money))
  game.next_week()
  expect report(game).contains("Mina worked on orders (22%), cursing the tangle in money.")
}

test "a fix points down to a complaint in the same report, and its cause has one full stop" {
  var session = Session.new(4)
  report = reading.unwrapped(type_in(edit session, "ship, next, all tests, next"))
  (work, letters) = report.cut_text(".-- NEW complaint 1,")
  expect letters is not none
  expect work.contains(
    "Otto wrote tests for clock, and some failed. FIXED: twelve hours were added to 12 p.m. "
      + "That explains the new complaint 1, below."
  )
  expect session.respond("quit").contains("\nBug 2: in clock, twelve hours were added to 12 p.m.\n")
}

test "one report can explain both a new complaint and an older one" {
  report = reading.unwrapped(last_reply(272, "ship, next, all tests, next"))
  expect report.contains("That explains the new complaint 2, below. * Otto ")
  expect report.contains("That explains complaint 1. * Priya ")
}

test "each programmer with nothing to do has a pastime of their own" {
  report = reading.unwrapped(last_reply(1, weeks(15)))
  expect report.starts_with("== Friday of week 15 ==")
  expect report.contains(
    "* Mina had nothing to do, and changed every tab to spaces, and then back. "
      + "* Otto had nothing to do, and set a new record at Minesweeper. "
      + "* Priya had nothing to do, and rewrote the coffee rota as a state machine. "
  )
}

test "the report of a house call names everyone who was visited" {
  expect account(Game.new(1), :called_on([:pym, :gus]), 0)
    == "called on Mrs. Pym and Gus with a disk, and came home floury."
}

test "however a fault is fixed, its cause ends in one full stop" {
  fault = each(Fault.all)
  announcement = " FIXED: {reading.with_one_stop(fault.cause)}"
  expect finding(Look { part: fault.part, clue: :solved }, fault).ends_with(announcement)
  for work in [Work.tested(fault.part, [fault]), :cleaned(fault.part, [fault])] {
    expect account(Game.new(1), work, 0).ends_with(announcement)
  }
}
