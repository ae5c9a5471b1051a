import ./complaints
import ./jobs { Job }
import ./planning
import ./players
import ./reading
import ./screens
import ./session { Session }
import ./typing { type_in, weeks }

fn new_workshop(seed: u32) -> Workshop { Workshop.new(Web.new(seed), seed) }

fn by(who: Programmer) -> Stamp { Stamp { week: 1, who } }

// Has one programmer build the whole product, and returns the number of weeks that it took.
fn Workshop.build_all(edit self, who: Programmer) -> Int {
  var weeks = 0
  while Part.all.first_where(part => @can_build(part)) is some(part) {
    weeks += 1
    @build(Stamp { week: weeks, who }, part)
  }

  weeks
}

test "the prototype is finished, and has a fault in each part" (seed: u32) {
  workshop = new_workshop(seed)
  expect Part.all.filter(part => workshop.is_finished(part)) == prototype
  expect workshop.bugs.map(bug => bug.fault.part) == prototype
}

test "a part waits for those that it relies on" {
  workshop = new_workshop(1)
  expect workshop.can_build(:money) and not workshop.can_build(:storage)
  expect not workshop.can_build(:invoices) and workshop.blockers(:invoices).has(:orders)
}

test "a tangled part slows down the work above it" {
  var workshop = new_workshop(1)
  workshop.build(by(:otto), :accounts)
  expect workshop.condition(:accounts).progress == 3
  workshop.conditions[Int(Part.storage)].mess = tangled_mess
  workshop.build(by(:otto), :accounts)
  expect workshop.condition(:accounts).progress == 5
}

test "anyone can finish, and plants faults only in or below their work" (
  seed: u32,
  who: Programmer,
) {
  var workshop = new_workshop(seed)
  _ = workshop.build_all(who)
  expect Part.all.all(part => workshop.is_finished(part))
  expect Set.of(workshop.bugs.map(bug => bug.fault)).size == workshop.bugs.size
  for bug in workshop.bugs {
    :building(stamp, part) = bug.origin else continue
    expect stamp.who == who
    expect workshop.web.rests_on(part, bug.fault.part)
  }
}

test "Mina is faster than Otto, and plants more faults" {
  var mina_bugs = 0, otto_bugs = 0
  for seed in 0..20 {
    var hasty = new_workshop(u32(seed)), careful = new_workshop(u32(seed))
    expect hasty.build_all(:mina) < careful.build_all(:otto)
    mina_bugs += hasty.bugs.size
    otto_bugs += careful.bugs.size
  }

  expect mina_bugs > otto_bugs
}

// Returns a workshop whose only bug is this one.
fn harboring(fault: Fault, seed: Int) -> Workshop {
  Workshop { ..new_workshop(u32(seed)), bugs: [Bug { fault, origin: :prototype }] }
}

// Counts the games, out of 200, in which `trial` comes out true.
fn frequency(fault: Fault, trial: fn(edit Workshop) -> Bool) -> Int {
  var count = 0
  for seed in 0..200 {
    var workshop = harboring(fault, seed)
    if trial(edit workshop) { count += 1 }
  }

  count
}

fn catches(fault: Fault, who: Programmer, part: Part) -> Int {
  frequency(fault, (edit workshop) => workshop.write_tests(by(who), part).has(fault))
}

test "tests catch plain faults best, and only in the part that's tested" {
  expect catches(:epoch, :otto, :clock) > catches(:epoch, :mina, :clock)
  expect catches(:epoch, :mina, :clock) > catches(:summer_time, :mina, :clock)
  expect catches(:summer_time, :mina, :clock) > catches(:torn_tick, :mina, :clock)
  expect catches(:epoch, :otto, :network) == 0
}

test "the faults that are reported as fixed are just those that were" (seed: u32, is_test: Bool) {
  var workshop = new_workshop(seed)
  _ = workshop.build_all(:mina)
  for part in Part.all {
    before = workshop.faults_in(part)
    reported = if is_test {
      workshop.write_tests(by(:mina), part)
    } else {
      workshop.clean_up(by(:mina), part)
    }

    expect reported == before.filter(fault => not workshop.faults_in(part).has(fault))
  }
}

test "cleanup removes the mess, and can plant a fault unless tests stop it" {
  slips = [0, max_test_layers][..].map(layers => frequency(:epoch, (edit workshop) => {
    workshop.conditions[Int(Part.storage)].weeks_tested = layers
    _ = workshop.clean_up(by(:mina), :storage)
    expect workshop.condition(:storage).mess == 0
    workshop.bugs.size > 1
  }))

  expect slips[0] > 30 and slips[1] < 15
}

// Returns a tidy workshop, where nobody gets lost, and a symptom that's seen two links from its
// cause.
fn mystery(fault: Fault, seed: Int) -> (Workshop, Evidence) {
  var workshop = harboring(fault, seed)
  for edit condition in workshop.conditions { condition.mess = 0 }
  (workshop, Evidence { fault, trails: [[:clock, :calendar, :invoices]] })
}

test "an investigation follows the trail down, and leaves logging behind" {
  (start, evidence) = mystery(:epoch, 1)
  var workshop = copy start
  expect workshop.investigate(by(:otto), evidence, none)
    == [Look { part: :invoices, clue: :comes_from(:calendar) }]
  expect workshop.investigate(by(:priya), evidence, none).map(look => look.clue)
    == [:comes_from(:clock), :solved]
  expect workshop.bug(:epoch).fix == Fix { stamp: by(:priya), method: :complaint }
  expect workshop.logged == [:invoices, :calendar, :clock]
}

test "one roll decides whether a search is lost, and it never is where the map says tidy" {
  mess = each(0..=21)
  layers = each(0..=3)
  word = if mess < 3 { "tidy" } else if mess < 6 { "messy" } else { "tangled" }
  chance = if word == "tidy" { 0 } else { 5 * mess - 15 * layers }
  for seed in 0..50 {
    var (workshop, evidence) = mystery(:epoch, seed)
    workshop.conditions[Int(Part.calendar)] = Condition { progress: 16, mess, weeks_tested: layers }
    expect reading.map_column(screens.map(workshop), "CODE")[:calendar].starts_with(word)

    var rng = copy workshop.rng
    clue = workshop.investigate(by(:otto), evidence, :calendar)[0].clue
    expect clue == if rng.below(100) < chance { :got_lost } else { :comes_from(:clock) }

    // The rest of the game has the same luck, whatever the odds were.
    expect workshop.rng.below(1_000_000) == rng.below(1_000_000)
  }
}

test "a search isn't lost in a part that the map calls tidy, though it can be in a messy one" {
  var session = Session.new(5)
  map = type_in(edit session, "ship, {weeks(5)} ship, {weeks(2)} map")
  code = reading.map_column(map, "CODE")
  expect code[:accounts].starts_with("tidy") and code[:recipes].starts_with("messy")

  report = reading.unwrapped(type_in(edit session, "all complaints, next"))
  expect report.contains("Mina took up complaint 1. The mess in recipes made the logs unreadable.")
  expect report.contains(
    "Otto took up complaint 2. There it was, in accounts! "
      + "FIXED: a password was compared only as far as it had been typed."
  )
}

test "a right hunch skips the trail, and a wrong one loses no ground" {
  (start, evidence) = mystery(:epoch, 1)
  var workshop = copy start
  expect workshop.investigate(by(:otto), evidence, :storage)[0].clue == :innocent
  expect workshop.investigate(by(:otto), evidence, :calendar)[0].clue == :comes_from(:clock)
  expect workshop.investigate(by(:otto), evidence, :invoices)[0].clue == :comes_from(:calendar)
  expect workshop.bug(:epoch).inquiry
    == Inquiry { traced_to: [:clock, :calendar], cleared: [:storage] }
  expect workshop.investigate(by(:otto), evidence, :clock)[0].clue == :solved
}

test "a hunch on a later letter's trail is followed down that trail" {
  (start, first) = mystery(:epoch, 1)
  var workshop = copy start
  later: Trail = [:clock, :network, :money]
  evidence = Evidence { ..first, trails: first.trails + [later] }
  var unguided = copy start
  expect unguided.investigate(by(:otto), evidence, none)[0].part == :invoices
  expect workshop.investigate(by(:priya), evidence, :money) == [
    Look { part: :money, clue: :comes_from(:network) },
    Look { part: :network, clue: :comes_from(:clock) },
  ]

  // A look further up another trail doesn't send the next one back there.
  expect workshop.investigate(by(:priya), evidence, :invoices) == [
    Look { part: :invoices, clue: :comes_from(:calendar) },
    Look { part: :clock, clue: :solved },
  ]
}

test "a hunch far up a later trail doesn't cost the search its start near the fault" {
  var (workshop, _) = mystery(:epoch, 1)
  evidence = Evidence {
    fault: :epoch,
    trails: [[:clock, :network], [:clock, :calendar, :orders, :vans]],
  }

  expect workshop.investigate(by(:priya), evidence, :vans) == [
    Look { part: :vans, clue: :comes_from(:orders) },
    Look { part: :network, clue: :comes_from(:clock) },
  ]
}

// Returns the part in which a search would look next, if the player left it alone.
fn Workshop.next_stop(self, evidence: Evidence) -> Part {
  var trial = copy self
  trial.investigate(by(:otto), evidence, none)[0].part
}

test "whatever the letters and hunches, a search never moves back up the web" (
  seed: u32,
  fault: Fault,
  hunches: List<Part?>,
) {
  var workshop = harboring(fault, seed), rng = random.new(seed)
  build = Build { parts: Part.all, faults: [fault], logged: [] }
  trails = List.filled_by(4, _ => {
    build.provoke(workshop.web, fault, edit rng)?.trail else panic("nothing hides it")
  })

  evidence = Evidence { fault, trails }
  for hunch in hunches + Part.all.reversed().map(part => some(part)) {
    before = workshop.next_stop(evidence)
    _ = workshop.investigate(by(:otto), evidence, hunch)
    if workshop.bug(fault).fix is not none { return }
    after = workshop.next_stop(evidence)
    expect after == before or not workshop.web.rests_on(after, before)
  }
}

test "a timing fault vanishes whenever someone investigates, and is still there" {
  (start, evidence) = mystery(:torn_tick, 1)
  var workshop = copy start
  hunch: Part? = each(none, :calendar, :clock)
  for who in Programmer.all {
    expect workshop.investigate(by(who), evidence, hunch).map(look => look.clue) == [:vanished]
  }

  expect workshop.snapshot().faults == [:torn_tick]
}

test "tests can corner a vanished fault, but not through logging in its part" {
  evidence = Evidence { fault: :torn_tick, trails: [[:clock, :network]] }
  counts = [Part.network, :clock][..].map(hunch => frequency(:torn_tick, (edit workshop) => {
    _ = workshop.investigate(by(:otto), evidence, hunch)
    workshop.write_tests(by(:mina), :clock).has(:torn_tick)
  }))

  expect counts[0] > 120 and counts[1] == 0
}

test "logging is shipped, until cleanup takes it out" {
  (start, evidence) = mystery(:torn_tick, 1)
  var workshop = copy start
  _ = workshop.investigate(by(:otto), evidence, :clock)
  expect workshop.snapshot().logged == [:clock]
  _ = workshop.clean_up(by(:otto), :clock)
  expect workshop.snapshot().logged.is_empty()
}

test "logging hides no other fault from tests, and helps cleanup to remove none" {
  fault = each(Fault.epoch, :summer_time, :torn_tick)
  for seed in 0..50 {
    var plain = harboring(fault, seed)
    var logged = Workshop { ..plain, logged: Part.all }
    expect logged.clean_up(by(:otto), :clock) == plain.clean_up(by(:otto), :clock)
    if fault.kind == :timing { continue }

    plain = harboring(fault, seed)
    logged = Workshop { ..plain, logged: Part.all }
    expect logged.write_tests(by(:otto), :clock) == plain.write_tests(by(:otto), :clock)
  }
}

test "the map, the plan and the suspects are the same without the bugs that nobody knows of" (
  seed: u32,
) {
  set_time_limit(120s)
  jobs: List<Job> = [:features(none), :tests(none), :cleanup(none), :complaints(none)]
  _ = players.play_at_random(seed, (before, _, game, _) => {
    if game.week == before.week { return }
    real = game.workshop
    reported = complaints.reported_faults(game.market)
    known = Workshop {
      ..real,
      bugs: real.bugs.filter(bug => bug.fix is not none or reported.has(bug.fault)),
    }

    inbox = game.complaints()
    expect screens.map(known) == screens.map(real)
    expect complaints.all(game.market, known) == inbox
    expect inbox.all(complaint => complaint.suspects(known) == complaint.suspects(real))
    for job in jobs {
      team = Map.of(Programmer.all, who => (who, job))
      expect planning.plan(team, known, inbox) == planning.plan(team, real, inbox)
    }
  })
}
