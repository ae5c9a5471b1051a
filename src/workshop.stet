// The studio's own copy of the code, and the work that's done on it. No customer ever runs this.
part investigation

import random { Rng }
import ./builds { Build, Symptom, Trail }
import ./dice
import ./faults { Fault }
import ./product { Part, Web }
import ./team { Programmer }

// The founder's prototype has these parts, and a fault in each.
pub const prototype: List<Part> = [:storage, :clock, :network, :recipes]
const prototype_mess = 4

// A part with this much mess slows down the building of those that rely on it.
const tangled_mess = 6

// A search can get lost in a part with this much.
const messy_mess = 3

const slip_chance_per_mess = 2
const logging_clutter = 3

// The percentage of slips that land in a part below the one that's being built.
const collateral_chance = 55

// Each week of tests adds a layer, which stops this percentage of the part's new faults.
const max_test_layers = 3
const guard_chance_per_layer = 30

// The chance that tests catch a timing fault once it has vanished, and the tester knows to stress
// the part.
const stress_chance = 75

// The chance that a cleanup happens to remove each fault in the part.
const cleanup_chance = 25

pub data Condition { progress: Int = 0, mess: Int = 0, weeks_tested: Int = 0 }

pub fn Condition.test_layers(self) -> Int { min(@weeks_tested, max_test_layers) }

// The map's word for a part's code.
pub type Tidiness = tidy | messy | tangled

pub fn Condition.tidiness(self) -> Tidiness {
  if @mess >= tangled_mess { :tangled } else if @mess >= messy_mess { :messy } else { :tidy }
}

// Who did something to the code, and when.
pub data Stamp { week: Int, who: Programmer }

pub type Origin = prototype | building(Stamp, Part) | cleaning(Stamp) | fixing(Stamp, Fault)

pub type Method = tests | cleanup | complaint
pub data Fix { stamp: Stamp, method: Method }

// A fault that has been planted in this game.
pub data Bug { fault: Fault, origin: Origin, fix: Fix? = none, inquiry: Inquiry = Inquiry {} }

pub type Workshop {
  pub readonly web: Web,
  pub readonly bugs: List<Bug>,
  pub readonly logged: List<Part> = [],
  conditions: List<Condition>,
  rng: Rng,
}
  claim @conditions.size == Part.all.size

  // A fault is planted at most once, so one that's fixed is gone for good.
  claim every at in 0..@bugs.size, earlier in 0..at { @bugs[earlier].fault != @bugs[at].fault }

  // Neither logging nor an investigation ever cures a timing fault, and no other fault vanishes.
  claim every bug in @bugs {
    if bug.fault.kind == :timing {
      bug.fix?.method != :complaint
    } else {
      not bug.inquiry.has_vanished
    }
  }

  claim every pub method { keeps_history(old @bugs, @bugs) }

// No bug is forgotten, and neither its birth nor its fix is ever rewritten.
pub spec fn keeps_history(before: [Bug], after: [Bug]) -> Bool {
  before.size <= after.size
    and (every at in 0..before.size {
      after[at].fault == before[at].fault
        and after[at].origin == before[at].origin
        and (before[at].fix is none or after[at].fix == before[at].fix)
    })
}

pub fn Workshop.new(web: Web, seed: u32) -> Workshop {
  conditions = List.filled(Part.all.size, Condition {})
  var workshop = Workshop { web, bugs: [], conditions, rng: random.stream(seed, 1) }
  for part in prototype {
    workshop.conditions[Int(part)] = Condition { progress: part.effort, mess: prototype_mess }
    workshop.plant(part, :prototype)
  }

  workshop
}

pub fn Workshop.condition(self, part: Part) -> Condition { @conditions[Int(part)] }

pub fn Workshop.bug(self, fault: Fault) -> read Bug { @bugs[@position(fault)] }

fn Workshop.position(self, fault: Fault) -> Int {
  @bugs.find_where(bug => bug.fault == fault) else panic("only a planted fault is looked up")
}

pub fn Workshop.is_finished(self, part: Part) -> Bool { @condition(part).progress >= part.effort }

pub fn Workshop.is_complete(self) -> Bool { Part.all.all(part => @is_finished(part)) }

pub fn Workshop.percent_built(self, part: Part) -> Int {
  @condition(part).progress * 100 / part.effort
}

pub fn Workshop.is_started(self, part: Part) -> Bool { @condition(part).progress > 0 }

// Returns the parts that have to be finished before work on this one can start.
pub fn Workshop.blockers(self, part: Part) -> List<Part> {
  @web.needs(part).filter(used => not @is_finished(used))
}

pub fn Workshop.can_build(self, part: Part) -> Bool {
  not @is_finished(part) and @blockers(part).is_empty()
}

pub fn Workshop.is_tangled(self, part: Part) -> Bool { @condition(part).tidiness() == :tangled }

// Returns the parts whose mess slows down work on this one.
pub fn Workshop.tangles_under(self, part: Part) -> List<Part> {
  @web.needs(part).filter(used => @is_tangled(used))
}

// Returns how much a cleanup would take out of the part.
pub fn Workshop.clutter(self, part: Part) -> Int {
  @condition(part).mess + if @logged.has(part) { logging_clutter } else { 0 }
}

// The build has just the parts that have had all their work, with just the unfixed faults and the
// logging that those parts have in the workshop.
pub spec fn is_copy_of(workshop: Workshop, build: Build) -> Bool {
  (every part: Part {
    build.parts.has(part) == (workshop.conditions[Int(part)].progress >= part.effort)
      and build.logged.has(part) == (build.parts.has(part) and workshop.logged.has(part))
  })
    and (every fault: Fault {
      build.faults.has(fault)
        == (build.parts.has(fault.part)
          and (any bug in workshop.bugs { bug.fault == fault and bug.fix is none }))
    })
}

// Returns what a release would hold.
pub fn Workshop.snapshot(self) -> Build {
  claim is_copy_of(self, result)

  parts = Part.all.filter(part => @is_finished(part))
  faults = @bugs.filter(bug => bug.fix is none and parts.has(bug.fault.part)).map(bug => bug.fault)
  Build { parts, faults, logged: @logged.filter(part => parts.has(part)) }
}

// Spends a week on a part's features.
pub fn Workshop.build(edit self, stamp: Stamp, part: Part) {
  proved require @can_build(part)

  who = stamp.who
  mess = @condition(part).mess + @web.needs(part).sum(used => @condition(used).mess)
  below = Part.all.filter(other => other != part and @web.rests_on(part, other))
  is_collateral = not below.is_empty() and dice.happens(edit @rng, collateral_chance)
  victim = if is_collateral { below[@rng.below(below.size)] } else { part }
  @risk_slip(victim, who.slip_chance + mess * slip_chance_per_mess, :building(stamp, part))

  pace = who.pace_over(@tangles_under(part))
  edit condition = @conditions[Int(part)]
  condition.progress = min(condition.progress + pace, part.effort)
  condition.mess += who.mess
}

// Spends a week on a part's tests, and returns the faults that were caught and fixed.
pub fn Workshop.write_tests(edit self, stamp: Stamp, part: Part) -> List<Fault> {
  var caught = List<Fault>()
  for fault in @faults_in(part) {
    if builds.is_hidden_by(@logged, fault) { continue }
    chance = if @bug(fault).inquiry.has_vanished { stress_chance } else { fault.kind.test_chance }
    if dice.happens(edit @rng, chance + stamp.who.test_bonus) { caught.push(fault) }
  }

  @conditions[Int(part)].weeks_tested += 1
  @fix_all(caught, Fix { stamp, method: :tests })
  caught
}

// Spends a week on a part's mess and logging, and returns the faults that went with them.
pub fn Workshop.clean_up(edit self, stamp: Stamp, part: Part) -> List<Fault> {
  var removed = List<Fault>()
  for fault in @faults_in(part) {
    if dice.happens(edit @rng, cleanup_chance) { removed.push(fault) }
  }

  @fix_all(removed, Fix { stamp, method: :cleanup })
  @risk_slip(part, stamp.who.slip_chance / 2, :cleaning(stamp))
  @conditions[Int(part)].mess = 0
  @logged.retain(other => other != part)
  removed
}

fn Workshop.faults_in(self, part: Part) -> List<Fault> {
  @bugs.filter(bug => bug.fault.part == part and bug.fix is none).map(bug => bug.fault)
}

fn Workshop.fix_all(edit self, faults: [Fault], fix: Fix) {
  proved require fix.method != :complaint, every fault in faults { is_unfixed(@bugs, fault) }
  claim keeps_history(old @bugs, @bugs)

  for fault in faults { @fix(fault, fix) }
}

pub spec fn is_unfixed(bugs: [Bug], fault: Fault) -> Bool {
  any bug in bugs { bug.fault == fault and bug.fix is none }
}

// A fix is a change like any other, so it may plant a new fault.
fn Workshop.fix(edit self, fault: Fault, fix: Fix) {
  proved require fault.kind != :timing or fix.method != :complaint

  @bugs[@position(fault)].fix = fix
  @risk_slip(fault.part, fix.stamp.who.slip_chance / 2, :fixing(fix.stamp, fault))
}

fn Workshop.risk_slip(edit self, part: Part, chance: Int, origin: Origin) {
  if not dice.happens(edit @rng, chance) { return }
  if dice.happens(edit @rng, @condition(part).test_layers() * guard_chance_per_layer) { return }
  @plant(part, origin)
}

// Gives the part a fault that it has never had, unless it has had them all.
fn Workshop.plant(edit self, part: Part, origin: Origin) {
  unused =
    Fault.all.filter(fault => fault.part == part and not @bugs.any(bug => bug.fault == fault))
  fault = @rng.choice(unused) else return
  @bugs.push(Bug { fault, origin })
}
