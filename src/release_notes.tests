import ./inbox
import ./notebook { Notebook }
import ./players
import ./reading
import ./session { Session }
import ./typing { type_in, weeks }

test "the notes tell of new parts and fixed faults, and never of a live fault as a change" {
  before = Build { parts: [:clock], faults: [:epoch, :noon], logged: [] }
  after = Build { parts: [:clock, :calendar], faults: [:noon, :leap_day], logged: [] }
  expect changes(before, after, []) == [
    "NEW! Crumb now does bookings.",
    `No longer true: "My kitchen timers are dated 1 January 1970."`,
  ]
}

test "a release that only adds a fault looks like one that changes nothing" {
  before = Build { parts: [:clock], faults: [], logged: [] }
  expect changes(before, Build { ..before, faults: [:noon] }, []) == changes(before, before, [])
}

test "the notes own up to new logging" {
  before = Build { parts: [:clock], faults: [], logged: [] }
  expect changes(before, Build { ..before, logged: [:clock] }, [])[0].starts_with("Added logging.")
}

test "each release's notes tell just what's new on that disk, and what's gone" (seed: u32) {
  set_time_limit(120s)
  (session, record) = notebook.follow(seed, (_, _, _) => {})
  releases = session.game.market.releases
  pages = reading.unwrapped(history(releases)).split_text("== Crumb ").list()[1..]
  expect pages.size == record.disks.size

  var before = Build { parts: [], faults: [], logged: [] }
  for at, disk in record.disks {
    page = pages[at]
    expect page.starts_with("0.{at + 1}: release notes")
    expect reading.unwrapped(latest(releases[..at + 1])) == "== Crumb {page.trim()}"
    news = page.cut_text("* Known issue: ").0
    for fault in Fault.all {
      expect news.contains(fault.effect)
        == (before.faults.has(fault) and not disk.faults.has(fault))
    }

    novelties = page.cut_text("Crumb now does ").1?.cut('.').0 else ""
    for part in Part.all {
      expect novelties.contains(part.output)
        == (disk.parts.has(part) and not before.parts.has(part))
    }

    expect page.contains("Added logging") == disk.logged.any(part => not before.logged.has(part))
    before = disk
  }
}

// Returns the bullets in this version's notes, without their wrapping.
fn bullets(page: Str, version: Str) -> List<Text> {
  (_, some(rest)) = page.cut_text("== Crumb {version}: release notes")
    else panic("no notes for {version} in: {page}")
  rest.cut_text("\n\n").0.split_text("\n  * ").list()[1..].map(item => reading.unwrapped(item))
}

const nothing_new: Text = "Various improvements. The label on the disk is a new color."
const added_logging: Text = "Added logging. If Crumb seems slower, that's the sound of us caring."

test "a fix gives the number of the complaint that it answers" {
  var session = Session.new(19)
  page = type_in(edit session, "ship, next, next, ship, priya complaint 1, next, ship")
  expect session.game.cash == 68_280
  expect bullets(page, "0.3") == [
    "NEW! Crumb now does price lists.",
    `No longer true: "My saved files go blank if anyone is called O'Brien." (complaint 1)`,
    added_logging,
  ]
}

test "a complaint that comes after its fix was posted changes no notes" {
  var session = Session.new(451)
  fixed: List<Text> = [`Fixed a very rare case: "My saved files stop dead after 255 letters."`]
  expect bullets(type_in(edit session, "ship, all tests, next, ship"), "0.2") == fixed

  report = reading.unwrapped(type_in(edit session, "next"))
  expect report.contains("NEW complaint 1, from Col. Hathersage (running 0.1)")
  expect report.contains("stop dead after 255 letters")
  expect bullets(type_in(edit session, "releases"), "0.2") == fixed
  expect bullets(type_in(edit session, "ship"), "0.3") == [nothing_new]
}

test "`releases` repeats the notes that `ship` printed, whatever has happened since" (seed: u32) {
  set_time_limit(120s)
  var printed = ""
  _ = players.play_at_random(seed, (_, line, game, reply) => {
    if line == "ship" and reply.contains("release notes") {
      printed.add(reply.cut_text("\n\n").0 + "\n")
    }

    expect history(game.market.releases)
      == if printed.is_empty() { "You haven't shipped anything.\n" } else { printed }
  })
}

// Returns the bullets that follow the one about new parts.
fn after_novelties(page: Str, version: Str) -> List<Text> {
  items = bullets(page, version)
  expect items[0].starts_with("NEW! ")
  items[1..]
}

const no_carrier: Text =
  `Known issue: "My shop messages sometimes end in NO CARRIER." (complaint 1)`

test "a known issue isn't a change, and stays in the old notes once it's fixed" {
  var session = Session.new(19)
  expect after_novelties(type_in(edit session, "ship"), "0.1").is_empty()
  admitted: List<Text> = [
    nothing_new,
    `Known issue: "My saved files go blank if anyone is called O'Brien." (complaint 1)`,
  ]

  expect bullets(type_in(edit session, "next, next, ship"), "0.2") == admitted
  expect bullets(type_in(edit session, "priya complaint 1, next, ship, releases"), "0.2")
    == admitted
}

test "a complaint that has vanished is still a known issue" {
  var session = Session.new(801)
  expect type_in(edit session, "ship, next, next, priya complaint 1, next").contains("VANISHED")
  expect after_novelties(type_in(edit session, "ship"), "0.2") == [added_logging, no_carrier]
}

test "the known issue with the most letters comes first, and then the lowest number" {
  var session = Session.new(2223)
  expect after_novelties(type_in(edit session, "ship, {weeks(5)} ship"), "0.2") == [
    `Known issue: "My shop messages sometimes arrive back to front." (complaint 2)`,
    `Known issue: "My recipe cards list salt wherever I put sugar." (complaint 1)`,
    `Known issue: "My kitchen timers mix up noon and midnight." (complaint 3)`,
  ]
}

test "a fourth known issue is only counted" {
  var session = Session.new(801)
  expect after_novelties(type_in(edit session, "ship, {weeks(5)} ship, next, next, ship"), "0.3")
    == [
      `Known issue: "My oven schedules recommend baking at 662 degrees." (complaint 2)`,
      no_carrier,
      `Known issue: "My oven schedules never mention the bottom tray." (complaint 3)`,
      "And 1 more, which gives Crumb its character.",
    ]

  expect after_novelties(type_in(edit session, "releases"), "0.2") == [no_carrier]
}

test "of six known issues, three are counted" {
  var session = Session.new(565)
  page = type_in(edit session, "ship, {weeks(5)} ship, {weeks(4)} ship")
  expect page.contains("| 6 unsolved")
  expect after_novelties(page, "0.3") == [
    `Known issue: "My bookings go straight from Saturday to Monday." (complaint 5)`,
    `Known issue: "My shop messages sometimes arrive back to front." (complaint 1)`,
    `Known issue: "My shop messages sometimes end in NO CARRIER." (complaint 2)`,
    "And 3 more, which give Crumb its character.",
  ]
}

test "a known issue doesn't give away a part that the player has yet to find" {
  var session = Session.new(1)
  expect reading.unwrapped(type_in(edit session, "ship, {weeks(5)} inbox"))
    .contains(`O'Brien": 1 letter, about recipes. It's in storage or recipes.`)
  as_written = `Known issue: "My recipe cards go blank if anyone is called O'Brien." (complaint 1)`
  expect bullets(type_in(edit session, "ship"), "0.2").has(as_written)

  // Once the search has come down to storage, there's nothing left to give away.
  expect reading.unwrapped(type_in(edit session, "otto complaint 1, next, inbox"))
    .contains(`O'Brien": 1 letter, about recipes. It's in storage.`)
  expect bullets(type_in(edit session, "ship"), "0.3")
    .has(`Known issue: "My saved files go blank if anyone is called O'Brien." (complaint 1)`)
  expect bullets(type_in(edit session, "releases"), "0.2").has(as_written)
}

// Returns the known issues that the notes should end with, going by the letters, the reports and
// the inbox. It never looks up which part a fault is in, so notes that agree with it can't give
// that away.
fn expected_admissions(record: Notebook, inbox_page: Str) -> List<Text> {
  highest = record.letters.map(letter => letter.number).max() else 0
  var lines = List<Text>(), rest = 0
  for count in reverse 1..=record.letters.size {
    for number in 1..=highest {
      fault = record.fault_behind(number)
      letters = record.letters_about(fault)
      if letters.size != count or record.fix_of(fault) is not none { continue }
      if lines.size == 3 {
        rest += 1
        continue
      }

      lowest = letters.min_by(letter => Int(letter.seen_in)) else panic("no letters")
      part = sole_suspect(inbox_page, fault) else lowest.seen_in
      lines.push("Known issue: \"My {part.output} {fault.effect}.\" (complaint {number})")
    }
  }

  if rest == 1 { lines.push("And 1 more, which gives Crumb its character.") }
  if rest > 1 {
    lines.push("And {rest} more, which give Crumb its character.")
  }

  lines
}

fn sole_suspect(inbox_page: Str, fault: Fault) -> Part? {
  entry = inbox_page.cut_text(fault.effect).1 else panic("not in the inbox: {fault.effect}")
  suspects = entry.cut_text("It's in ").1 else panic("no suspects in: {entry}")
  Part.from_name(suspects.cut('.').0)
}

// Plays a random game. `check` gets the bullets that each `ship` printed, the notes that were kept
// until then, and the inbox.
fn follow_releases(seed: u32, check: fn([Text], Notebook, Str)) {
  var record = Notebook {}
  _ = players.play_at_random(seed, (_, line, game, reply) => {
    record.read(line, game, reply)
    if line != "ship" or not reply.contains("release notes") { return }
    check(bullets(reply, "0.{record.disks.size}"), record, reading.unwrapped(inbox.page(game)))
  })
}

test "the notes end with the unsolved complaints, and number the fixes that answer one" (
  seed: u32,
) {
  set_time_limit(120s)
  follow_releases(seed, (items, record, inbox_page) => {
    end = items.find_where(item => item.starts_with("Known issue") or item.starts_with("And "))
      else items.size
    expect end > 0 and items[end..] == expected_admissions(record, inbox_page)
    for fault in Fault.all {
      item = items[..end].first_where(item => item.contains(fault.effect)) else continue
      suffix =
        record.letters_about(fault).first().map(letter => " (complaint {letter.number})") else ""
      expect item.ends_with(": \"My {fault.part.output} {fault.effect}.\"{suffix}")
    }
  })
}

test "a known issue is on that disk, and is quoted as its fix will be unless that would give its part away" (
  seed: u32,
) {
  set_time_limit(120s)
  follow_releases(seed, (items, record, inbox_page) => {
    for item in items.filter(item => item.starts_with("Known issue")) {
      [fault] =
        Fault.all.filter(fault => item.contains(fault.effect)) else panic("no effect: {item}")
      expect record.disks[record.disks.size - 1].faults.has(fault)
      is_public = sole_suspect(inbox_page, fault) is not none
        or record.letters_about(fault).any(letter => letter.seen_in == fault.part)
      expect item.contains("\"My {fault.part.output} {fault.effect}.\"") == is_public
    }
  })
}
