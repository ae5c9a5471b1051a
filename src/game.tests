import random { Rng }
import ./jobs { Task }
import ./session { Session }
import ./typing { type_in, weeks }

fn Game.tasks(self) -> List<Task> { @plan().map(duty => duty.task) }

fn Game.skip(edit self, weeks: Int) {
  for _ in 0..weeks { @next_week() }
}

test "the cash lasts exactly six months" (seed: u32) {
  var game = Game.new(seed)
  game.skip(26)
  expect game.next_week() fails :no_cash_for_payroll
  expect game.week == 26 and game.cash == 0
}

test "left alone, the programmers spread out, finish the product and then idle" {
  var game = Game.new(1)
  expect Set.of(game.tasks()).size == 3
  game.skip(20)
  expect Part.all.all(part => game.workshop.is_finished(part))
  expect game.news() == Programmer.all.map(who => Event.worked(who, :idled))
}

test "programmers keep to their parts, and share one only when there's no other" {
  var game = Game.new(1)
  game.assign([:priya], :features(:money))
  for _ in 0..3 {
    expect game.tasks() == [:build(:accounts), :build(:calendar), :build(:money)]
    game.next_week()
  }

  // Mina will finish money, which leaves Priya just calendar.
  expect Part.all.filter(part => game.workshop.can_build(part)) == [:money, :calendar]
  expect game.tasks() == [:build(:money), :build(:calendar), :build(:calendar)]
}

test "three can share a part, and it's finished only once" {
  var game = Game.new(1)
  game.assign(Programmer.all, :features(:money))
  expect game.tasks() == List.filled(3, Task.build(:money))
  game.skip(2)
  expect game.news() == [
    :worked(:mina, :finished(:money)),
    :worked(:otto, :built(:accounts, 18, [])),
    :worked(:priya, :built(:calendar, 25, [])),
  ]
}

// Mostly builders, who often share a part, and cleaners, who change the pace.
fn Game.reassign(edit self, edit rng: Rng) {
  buildable = Part.all.filter(part => @workshop.can_build(part))
  tangles = buildable.flat_map(part => @workshop.tangles_under(part))
  for who in Programmer.all {
    match rng.below(8) {
      0 | 1 => @assign([who], :features(rng.choice(buildable)))
      2 => @assign([who], :features(none))
      3 => @assign([who], :cleanup(rng.choice(tangles)))
      4 => @assign([who], :cleanup(none))
      else => {}
    }
  }
}

test "builders do as the plan says, keep to a part while it lasts, and idle only if none is left" (
  seed: u32,
) {
  var game = Game.new(seed), rng = random.new(seed)
  while game.can_pay_wages() and not game.workshop.is_complete() {
    game.reassign(edit rng)
    friday = copy game
    game.next_week()

    // The parts that could be built on Friday, less those that the week has finished so far.
    var left = Part.all.filter(part => friday.workshop.can_build(part))
    for at, duty in friday.plan() {
      :features(own) = friday.jobs[duty.who] else continue
      :worked(who, work) = game.news()[at] else panic("the work comes first in the news")
      expect who == duty.who
      if left.is_empty() {
        expect duty.task == :idle and work == :idled
        continue
      }

      expect work is :built(_, _, _) | :finished(_)
      :built(part, _, _) | :finished(part) = work else panic("it was just checked")
      expect duty.task == :build(part) and left.has(part)
      expect game.jobs[who] == :features(part)
      if own is some(kept) and left.has(kept) { expect part == kept }
      if work is :finished(_) { left.retain(other => other != part) }
    }
  }
}

test "a part that's finished or blocked can't be assigned" {
  var game = Game.new(1)
  expect game.assign([:mina], :features(:clock)) fails :already_finished(:clock)
  expect game.assign([:mina], :features(:invoices)) fails :blocked(:invoices, _)
}

test "tests and cleanup go to the named part for a week, and then where they're needed most" {
  var game = Game.new(1)
  expect game.assign([:otto], each(:tests(:money), :cleanup(:money))) fails :not_started(:money)
  game.assign([:otto], :tests(:storage))
  game.assign([:priya], :cleanup(:recipes))
  expect game.tasks() == [:build(:money), :test(:storage), :clean(:recipes)]
  game.next_week()
  expect game.tasks() == [:build(:money), :test(:clock), :clean(:storage)]
}

test "a tester goes on round the parts once each has all its layers of tests" {
  var game = Game.new(1)
  game.assign(Programmer.all, :tests(none))
  game.skip(5)
  expect game.tasks().has(:test(:recipes))
}

type Weeks = Int where 0 <= it <= 15
type Headcount = Int where 1 <= it <= 3

test "however long they test, testers pass over no finished part that has had fewer turns" (
  seed: u32,
  head_start: Weeks,
  testers: Headcount,
) {
  var game = Game.new(seed), turns = Map.of(Part.all, part => (part, 0))
  game.skip(head_start)
  game.assign(Programmer.all[..testers], :tests(none))
  while game.can_pay_wages() {
    tested = game.tasks().filter_map(task => if task is :test(part) { part } else { none })
    passed_over = Part.all.filter(part => game.workshop.is_finished(part) and not tested.has(part))
    expect Set.of(tested).size == testers
    expect tested.all(part => passed_over.all(other => turns[part] <= turns[other]))
    for part in tested { turns.increment(part) }
    game.next_week()
  }
}

test "a release holds the finished parts as they were that Friday, and costs postage" {
  var game = Game.new(1)
  game.skip(1)
  game.ship()
  expect game.ship() fails :already_shipped
  expect game.cash == 25 * payroll - postage
  shipped = game.workshop.snapshot()
  expect shipped.parts == [:storage, :clock, :network, :recipes]
  game.skip(1)
  expect game.cash == 24 * payroll - postage + market.fee
  game.assign(Programmer.all, :tests(none))
  game.skip(8)
  expect game.workshop.snapshot() != shipped
  expect game.market.releases == [Release { week: 1, build: shipped }]
}

test "fixes that aren't shipped make no difference to any customer" (seed: u32) {
  set_time_limit(120s)
  var idle = Session.new(seed)
  _ = type_in(edit idle, "{weeks(10)} ship")

  var busy = copy idle
  _ = type_in(edit busy, "mina cleanup, otto tests, priya complaints")
  while idle.game.can_pay_wages() {
    _ = idle.respond("next")
    _ = busy.respond("next")
    expect busy.game.market.letters == idle.game.market.letters
    expect busy.game.market.customers == idle.game.market.customers
  }

  expect busy.game.workshop.bugs.any(bug => bug.fix is not none)
}

test "postage can't be paid from an empty account" {
  var game = Game.new(1)
  game.skip(26)
  expect game.ship() fails :no_cash_for_postage
}

test "postage is refused just when it would take the last week's wages" {
  var game = Game.new(1)
  game.cash = each(3000, 3399)
  expect game.ship() fails :postage_takes_wages
  game.cash = each(400, 2999, 3400)
  game.ship()
  expect game.market.releases.size == 1
}

// Returns a game whose first complaint has this kind of fault behind it.
fn with_complaint(is_timing: Bool) -> Game {
  for seed in 0..100 {
    var game = Game.new(u32(seed))
    game.ship()
    game.skip(4)
    if game.complaints().first() is some(first) and (first.fault.kind == :timing) == is_timing {
      return game
    }
  }

  panic("no game has such a complaint")
}

test "a complaint is followed until it's fixed, and closed once its writers have the fix" {
  var game = with_complaint(false)
  game.assign([:priya], :complaints(Lead { number: 1 }))
  while game.complaints()[0].status == :open {
    expect game.tasks()[2] == :investigate(Lead { number: 1 })
    game.next_week()
  }

  expect game.complaints()[0].status == :unshipped
  expect game.assign([:priya], :complaints(Lead { number: 1 })) fails :fix_not_shipped
  game.ship()
  :uninstalled(bakers) = game.complaints()[0].status else panic("nobody has the disk yet")

  // A house call saves waiting for them to install it.
  game.assign([:priya], :complaints(Lead { number: 1 }))
  game.next_week()
  expect game.news().has(:worked(:priya, :called_on(bakers)))
  expect bakers.all(baker => game.market.customers[baker].version == 1)
  expect game.complaints()[0].status == :closed
  expect game.assign([:priya], :complaints(Lead { number: 1 })) fails :complaint_closed
}

test "two who choose for themselves don't both take a disk to the same customer" {
  var game = Game.new(4870)
  game.assign([:mina], :cleanup(none))
  game.skip(1)
  game.ship()
  game.assign([:otto], :complaints(none))
  game.skip(1)
  game.assign([:mina], :features(none))
  game.skip(1)
  game.assign([:mina], :complaints(none))
  game.skip(2)
  game.ship()
  [first, second] = game.complaints() else panic("there are two complaints")
  expect first.status is :uninstalled([_]) and second.status == first.status
  expect game.tasks()[..2] == [:house_call(:complaint(1)), :idle]
}

test "nobody returns to a vanished complaint unless they're told to" {
  var game = with_complaint(true)
  game.assign([:priya], :complaints(Lead { number: 1 }))
  game.next_week()
  expect game.complaints()[0].status == :vanished
  expect game.tasks()[2] != :investigate(Lead { number: 1 })
  game.assign([:priya], :complaints(Lead { number: 1 }))
  expect game.tasks()[2] == :investigate(Lead { number: 1 })
}

test "a complaint that doesn't exist can't be assigned" {
  var game = with_complaint(false)
  number = each(Int.min_value(), 0, game.complaints().size + 1)
  expect game.assign([:priya], :complaints(Lead { number })) fails :no_such_complaint
}

test "1.0 can be launched once it's finished, or when the cash has run out" {
  var game = Game.new(1)
  expect game.launch() fails :unfinished
  game.skip(20)
  expect game.launch().parts == Part.all

  var slow = Game.new(1)
  slow.assign(Programmer.all, :tests(none))
  slow.skip(25)
  expect slow.launch() fails :unfinished
  slow.skip(1)
  expect slow.launch().parts.size == 4
}

test "a timing fault vanishes from a part where only a later letter saw it" {
  var game = Game.new(1)
  game.ship()
  game.skip(5)
  game.ship()
  game.skip(6)
  complaint = game.complaints()[9]
  expect complaint.fault == :two_writers
  expect complaint.letters.map(letter => letter.symptom.trail)
    == [[:storage, :calendar], [:storage, :accounts]]

  game.assign([:otto], :complaints(Lead { number: 10, hunch: :accounts }))
  game.next_week()
  expect game.news()[1] is :worked(:otto, :investigated(_, [look]))
    and look.part == :accounts
    and look.clue == :vanished
  expect game.complaints()[9].status == :vanished
}

test "a hunch has to name a part with code in it, and is for one week" {
  var game = with_complaint(false)
  expect game.assign([:otto], :complaints(Lead { number: 1, hunch: :vans })) fails :not_started(
    :vans
  )
  game.assign([:otto], :complaints(Lead { number: 1, hunch: :calendar }))
  game.next_week()
  expect game.tasks()[1] == :investigate(Lead { number: 1 })
}
