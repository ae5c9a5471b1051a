import ./notebook
import ./product { Part }
import ./reading

test "the notes tell of new parts and fixed faults, and never of a live fault" {
  before = Build { parts: [:clock], faults: [:epoch, :noon], logged: [] }
  after = Build { parts: [:clock, :calendar], faults: [:noon, :leap_day], logged: [] }
  expect changes(before, after) == [
    "NEW! Crumb now does bookings.",
    `No longer true: "My kitchen timers are dated 1 January 1970."`,
  ]
}

test "a release that only adds a fault looks like one that changes nothing" {
  before = Build { parts: [:clock], faults: [], logged: [] }
  expect changes(before, Build { ..before, faults: [:noon] }) == changes(before, before)
}

test "the notes own up to new logging" {
  before = Build { parts: [:clock], faults: [], logged: [] }
  expect changes(before, Build { ..before, logged: [:clock] })[0].starts_with("Added logging.")
}

test "each release's notes tell just what's new on that disk, and what's gone" (seed: u32) {
  set_time_limit(120s)
  (session, record) = notebook.follow(seed, (_, _, _) => {})
  releases = session.game.market.releases
  pages = reading.unwrapped(history(releases)).split_text("== Crumb ").list()[1..]
  expect pages.size == record.disks.size

  var before = Build { parts: [], faults: [], logged: [] }
  for at, disk in record.disks {
    page = pages[at]
    expect page.starts_with("0.{at + 1}: release notes")
    expect reading.unwrapped(latest(releases[..at + 1])) == "== Crumb {page.trim()}"
    for fault in Fault.all {
      expect page.contains(fault.effect)
        == (before.faults.has(fault) and not disk.faults.has(fault))
    }

    novelties = page.cut_text("Crumb now does ").1?.cut('.').0 else ""
    for part in Part.all {
      expect novelties.contains(part.output)
        == (disk.parts.has(part) and not before.parts.has(part))
    }

    expect page.contains("Added logging") == disk.logged.any(part => not before.logged.has(part))
    before = disk
  }
}
