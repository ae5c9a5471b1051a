// The studio's own copy of the code, and the work that's done on it. No customer ever runs this.
import random { Rng }
import ./dice
import ./faults { Fault }
import ./product { Part, Web }
import ./team { Programmer }

// The founder's prototype has these parts, and a fault in each.
pub const prototype: List<Part> = [:storage, :clock, :network, :recipes]
const prototype_mess = 4

// A part with this much mess slows down the building of those that rely on it.
pub const tangled_mess = 6
const slip_chance_per_mess = 2

// The percentage of slips that land in a part below the one that's being built.
const collateral_chance = 30

pub data Condition { progress: Int = 0, mess: Int = 0 }

pub type Origin = prototype | building(week: Int, author: Programmer, part: Part)

// A fault that has been planted in this game.
pub data Bug { fault: Fault, origin: Origin }

pub type Workshop {
  pub readonly web: Web,
  pub readonly bugs: List<Bug>,
  conditions: List<Condition>,
  rng: Rng,
}

pub fn Workshop.new(web: Web, seed: u32) -> Workshop {
  conditions = List.filled(Part.all.size, Condition {})
  var workshop = Workshop { web, bugs: [], conditions, rng: random.stream(seed, 1) }
  for part in prototype {
    workshop.conditions[Int(part)] = Condition { progress: part.effort, mess: prototype_mess }
    workshop.plant(part, :prototype)
  }

  workshop
}

pub fn Workshop.condition(self, part: Part) -> Condition { @conditions[Int(part)] }

pub fn Workshop.is_finished(self, part: Part) -> Bool { @condition(part).progress >= part.effort }

pub fn Workshop.percent_built(self, part: Part) -> Int {
  @condition(part).progress * 100 / part.effort
}

// Returns the parts that have to be finished before work on this one can start.
pub fn Workshop.blockers(self, part: Part) -> List<Part> {
  @web.needs(part).filter(used => not @is_finished(used))
}

pub fn Workshop.can_build(self, part: Part) -> Bool {
  not @is_finished(part) and @blockers(part).is_empty()
}

// Returns the parts whose mess slows down work on this one.
pub fn Workshop.tangles_under(self, part: Part) -> List<Part> {
  @web.needs(part).filter(used => @condition(used).mess >= tangled_mess)
}

// Spends a week on a part's features.
pub fn Workshop.build(edit self, week: Int, who: Programmer, part: Part) {
  require @can_build(part)

  needs = @web.needs(part)
  mess = @condition(part).mess + needs.sum(used => @condition(used).mess)
  if dice.happens(edit @rng, who.slip_chance + mess * slip_chance_per_mess) {
    is_collateral = not needs.is_empty() and dice.happens(edit @rng, collateral_chance)
    victim = if is_collateral { needs[@rng.below(needs.size)] } else { part }
    @plant(victim, :building(week, who, part))
  }

  pace = who.pace - @tangles_under(part).size
  edit condition = @conditions[Int(part)]
  condition.progress = min(condition.progress + pace, part.effort)
  condition.mess += who.mess
}

// Gives the part a fault that it has never had, unless it has had them all.
fn Workshop.plant(edit self, part: Part, origin: Origin) {
  unused =
    Fault.all.filter(fault => fault.part == part and not @bugs.any(bug => bug.fault == fault))
  fault = @rng.choice(unused) else return
  @bugs.push(Bug { fault, origin })
}
