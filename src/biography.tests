import ./builds { Build }
import ./jobs { Lead }
import ./notebook { Ending, Notebook }
import ./product { Part }
import ./reading { unwrapped }
import ./workshop { Fix, Stamp }

test "a story tells of a birth, and of a death or survival" {
  game = Game.new(1)
  bug = Bug { fault: :torn_tick, origin: :building(Stamp { week: 2, who: :mina }, :ovens) }
  opening = "A timing fault, born in week 2, when Mina bent the code to fit ovens. Nobody ever wrote about it."
  build = Build { parts: [:clock], faults: [:torn_tick], logged: [:clock] }
  launched = ReviewCopy { build, version: "1.0" }
  expect story(game, bug, launched) == "{opening} It's ALIVE in 1.0, asleep under the logging."
  expect story(game, bug, none) == "{opening} It's still ALIVE, on a hard disk above the laundry."
  fix = Fix { stamp: Stamp { week: 5, who: :otto }, method: :tests }
  expect story(game, Bug { ..bug, fix }, none) == "{opening} Otto caught it with a test in week 5."
}

test "a story follows a bug through its releases, its letters and its pursuit" {
  var game = Game.new(1)
  game.ship()
  while game.complaints().is_empty() { game.next_week() }
  game.assign([:priya], :complaints(Lead { number: 1 }))
  while game.complaints()[0].status == :open { game.next_week() }
  expect story(game, game.workshop.bug(game.complaints()[0].fault), none)
    == "A subtle fault, born during your famous weekend. It went out in 0.1. "
      + "In week 2 it surfaced in recipes, as complaint 1. Priya tracked it down in week 3. "
      + "It lives on in the old copies run by Mrs. Pym and Thierry."
}

expect versions([0, 1]) == "0.1 and 0.2"
expect versions([0, 1, 2]) == "0.1 to 0.3"
expect versions([0, 2, 3]) == "0.1, 0.3 and 0.4"

expect route(Symptom { fault: :noon, trail: [:clock] }) == "at home"
expect route(Symptom { fault: :noon, trail: [:clock, :network] }) == "in network"

expect route(Symptom { fault: :noon, trail: [:clock, :calendar, :vans] })
  == "in vans, by way of calendar"

test "every life story agrees with what was printed during the game" (seed: u32, launches: Bool) {
  set_time_limit(120s)
  var birth_weeks = Map.of(Game.new(seed).workshop.bugs, bug => (bug.fault, 0))
  var (played, notes) = notebook.follow(seed, (_, so_far, game) => {
    for bug in game.workshop.bugs { _ = birth_weeks.get_or_insert(bug.fault, so_far.week) }
  })

  // A promise that still stands is broken before the stories are told.
  if played.game.ledger.standing is some(promise) {
    notes.endings.push(Ending { week: notes.week, baker: promise.from, is_kept: false })
  }

  var session = copy played
  review = session.respond(if launches { "launch" } else { "quit" })
  sent: Build? = if launches { notes.disk(played.game) } else { notes.disks.last() }
  version = if launches { "1.0" } else { "0.{notes.disks.size}" }
  faults = birth_weeks.keys()
  fixed = faults.count(fault => notes.fix_of(fault) is not none)
  unheard = faults.count(fault => notes.fix_of(fault) is none and notes.letters_about(fault) == [])
  expect review.contains(
    "Born: {faults.size}. Fixed: {fixed}. Alive, and never even suspected: {unheard}."
  )

  stories = review.split_text("\n\n").filter(block => block.starts_with("Bug "))
  expect stories.size == faults.size
  for at, fault in faults {
    (opening, some(rest)) = unwrapped(stories[at]).cut_text(" fault, born ") else panic("no birth")
    cause = reading.with_one_stop(fault.cause)
    expect opening == "Bug {at + 1}: in {fault.part.name}, {cause} A {fault.kind.name}"
    (born, some(life)) = rest.cut_text(". ") else panic("no life: {rest}")
    expect possible_births(notes, faults, fault, birth_weeks[fault]).has(born)
    sentences = expected_travels(notes, fault)
      + expected_letters(notes, played.game, fault)
      + expected_searches(notes, fault)
      + expected_end(notes, fault, sent, version)
    expect life == sentences.join(" ")
  }

  // The reviewer counts the bugs that are said to be alive on the disk, and any that were fixed
  // after it was posted.
  disk = sent else return
  too_late = disk.faults.filter(fault => notes.fix_of(fault) is not none)
  masked = too_late.count(fault => fault.kind == :timing and disk.logged.has(fault.part))
  text = unwrapped(review)
  awake = text.count("ALIVE in {version}.") + too_late.size - masked
  asleep = text.count("ALIVE in {version}, asleep") + masked
  expect text.contains("ran into {awake} x ") and text.contains("behind logging {asleep} x ")
}

// Returns the ways in which that week's work could have planted the fault.
fn possible_births(notes: Notebook, faults: [Fault], fault: Fault, week: Int) -> List<Text> {
  if week == 0 { return ["during your famous weekend"] }
  var births = List<Text>()
  for chore in notes.chores.filter(chore => chore.week == week) {
    who = chore.who.title
    for part in Part.all {
      if not ["worked on", "finished"].any(
        verb => chore.text.starts_with("{who} {verb} {part.name}")
      ) {
        continue
      }

      births.push(
        if part == fault.part { "to {who}" } else { "when {who} bent the code to fit {part.name}" }
      )
    }

    if chore.text.contains(" cleaned up {fault.part.name}.") {
      births.push("while {who} was only tidying up")
    }

    for at, parent in faults {
      if parent.part == fault.part and chore.text.contains(parent.cause) {
        births.push("out of {who}'s fix for bug {at + 1}")
      }
    }
  }

  births.map(birth => "in week {week}, {birth}")
}

fn expected_travels(notes: Notebook, fault: Fault) -> List<Text> {
  carriers =
    List.filled_by(notes.disks.size, at => at).filter(at => notes.disks[at].faults.has(fault))
  if carriers.is_empty() { return [] }
  hiding = carriers.filter(at => fault.kind == :timing and notes.disks[at].logged.has(fault.part))
  if hiding.is_empty() { return ["It went out in {versions(carriers)}."] }
  ["It went out in {versions(carriers)}, and hid behind logging in {versions(hiding)}."]
}

// A trail is never printed before the review, so that comes from the game.
fn expected_letters(notes: Notebook, game: Game, fault: Fault) -> List<Text> {
  letters = notes.letters_about(fault)
  first = letters.first() else return ["Nobody ever wrote about it."]
  symptom = game.market.letters[notes.letters.find(first) else panic("it's one of them")].symptom
  expect symptom.seen_in() == first.seen_in
  var sentences: List<Text> = [
    "In week {first.week} it surfaced {route(symptom)}, as complaint {first.number}.",
  ]
  if letters.size > 1 { sentences.push("It inspired {letters.size} letters.") }
  lost = letters.filter(letter => letter.cancels).map(letter => letter.from)
  if not lost.is_empty() {
    sentences.push("It was the last straw for {bakers.titles(lost)}.")
  }

  sentences
}

fn expected_searches(notes: Notebook, fault: Fault) -> List<Text> {
  number = notes.letters_about(fault).first()?.number else return []
  var sentences = List<Text>()
  for search in notes.searches_for(number) {
    deed = "{search.who.title} searched {search.part.name} in week {search.week}"
    match search.finding {
      :innocent => sentences.push("{deed}, where it wasn't.")
      :lost => sentences.push("{deed}, and got lost.")
      :vanished => sentences.push("It held its breath while {deed}.")
      :pointer(_) | :found => {}
    }
  }

  sentences
}

fn expected_end(notes: Notebook, fault: Fault, sent: Build?, version: Str) -> List<Text> {
  fix = notes.fix_of(fault) else {
    if sent is some(disk) and disk.faults.has(fault) {
      is_asleep = fault.kind == :timing and disk.logged.has(fault.part)
      return [
        if is_asleep {
          "It's ALIVE in {version}, asleep under the logging."
        } else {
          "It's ALIVE in {version}."
        },
      ]
    }

    return ["It's still ALIVE, on a hard disk above the laundry."]
  }

  deed = if fix.text.contains(" wrote tests ") {
    "caught it with a test"
  } else if fix.text.contains(" cleaned up ") {
    "swept it up by accident"
  } else {
    "tracked it down"
  }

  death = "{fix.who.title} {deed} in week {fix.week}."
  hosts = notes.subscribers().filter(baker => notes.is_exposed(baker, fault))
  if hosts.is_empty() { return [death] }
  [death, "It lives on in the old copies run by {bakers.titles(hosts)}."]
}
