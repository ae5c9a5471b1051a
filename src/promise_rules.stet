// What the bakers ask for, and what comes of it. No dice decide any of this.
import ./bakers { Baker }
import ./builds { Build }
import ./faults { Fault }
import ./forecast
import ./market { Market }
import ./product { Part }
import ./workshop { Workshop }

// A request comes after this many weeks, and is due when the next one comes.
const weeks_allowed = 3

// Nobody asks anything of a studio with fewer dollars than this.
pub const least_cash = 9000

// What a baker pays for a promise that's kept, in dollars.
pub const reward = 1500

pub type Wish = part(Part) | cure(Fault)

pub data Request { from: Baker, wish: Wish, due: Int }

pub table Outcome | word: Str {
  kept            | "kept"
  missed          | "broken"
  deserted        | "broken"  // The baker had cancelled already.
}

pub data Settlement { week: Int, promise: Request, outcome: Outcome }

pub type Readiness = not_ready | ready_to_ship | in_the_post

pub type Ledger {
  pub readonly waiting: Request? = none,
  pub readonly standing: Request? = none,  // A promise is a request that the player has accepted.
  pub readonly settled: List<Settlement> = [],
  askers: List<Baker> = [],  // This has an entry for every request so far.
}

// On this Friday, no promise is overdue, and no request could take the place of one. Each promise
// has a due week of its own, so none is in the ledger twice. This spells out the three weeks, so
// that a slip in `weeks_allowed` breaks the proof and doesn't change the rule too.
pub spec fn is_in_order(ledger: Ledger, week: Int) -> Bool {
  (if ledger.waiting is some(request) {
    ledger.standing is none and week % 3 == 0 and request.due == week + 3
  })
    and (if ledger.standing is some(promise) {
      week < promise.due <= week + 3 and promise.due % 3 == 0
    })
    and (every ended in ledger.settled {
      ended.promise.due <= week + 3
        and (if (ledger.waiting else ledger.standing) is some(next) {
          ended.promise.due < next.due
        })
    })
    and (every at in 0..ledger.settled.size, earlier in 0..at {
      ledger.settled[earlier].promise.due < ledger.settled[at].promise.due
    })
}

// A promise stands as it was made until it's settled, and nothing else is ever settled.
pub spec fn keeps_account(before: Ledger, after: Ledger) -> Bool {
  promise = before.standing else return after.settled == before.settled
  if after.standing is not none {
    return after.standing == promise and after.settled == before.settled
  }

  after.settled.last() is some(ended)
    and ended.promise == promise
    and after.settled == before.settled + [ended]
}

pub spec fn was_just_kept(before: Ledger, after: Ledger) -> Bool {
  after.settled.size > before.settled.size and after.settled.last()?.outcome == :kept
}

// The baker is still a subscriber, and runs a version with the part, or without the fault.
pub spec fn is_satisfied(market: Market, promise: Request) -> Bool {
  market.customers.get(promise.from) is some(customer)
    and customer.patience > 0
    and market.releases.get(customer.version) is some(release)
    and match promise.wish {
      :part(part) => release.build.parts.has(part)
      :cure(fault) => not release.build.faults.has(fault)
    }
}

// Settling leaves the market as it was, but for a baker who leaves because their promise is due.
// `opaque` is only a hint. The week's proof takes this fact whole from `Ledger.settle`, and the
// proof of `is_settled_fairly` needs a much longer search if the prover keeps looking inside it.
pub spec fn is_left_as(before: Market, standing: Request?, week: Int, after: Market) -> Bool {
  opaque
  if standing is some(promise)
      and week >= promise.due
      and before.has_subscriber(promise.from)
      and not is_satisfied(before, promise) {
    market.is_just_cancelled(promise.from, before, after)
  } else {
    identical(after, before)
  }
}

pub fn Ledger.new() -> Ledger { Ledger {} }

pub fn Ledger.accept(edit self) {
  proved require @waiting is not none

  @standing = @waiting.take()
}

// Ends the standing promise, if this week decides it. Returns what its baker pays.
pub fn Ledger.settle(edit self, week: Int, edit market: Market) -> Int {
  claim is_left_as(old market, old @standing, week, market)

  promise = @standing else return 0
  outcome = outcome_of(promise, week, market) else return 0
  @close(Settlement { week, promise, outcome }, edit market)
  if outcome == :kept { reward } else { 0 }
}

// Breaks the standing promise, if there is one.
pub fn Ledger.abandon(edit self, week: Int, edit market: Market) {
  promise = @standing else return
  @close(Settlement { week, promise, outcome: :missed }, edit market)
}

fn Ledger.close(edit self, settlement: Settlement, edit market: Market) {
  @standing = none
  @settled.push(settlement)
  if settlement.outcome == :missed { market.cancel(settlement.promise.from) }
}

pub fn Ledger.kept_count(self) -> Int { @settled.count(each => each.outcome == :kept) }

fn outcome_of(promise: Request, week: Int, market: Market) -> Outcome? {
  if not market.has_subscriber(promise.from) { return :deserted }
  if promise.wish.is_met_by(market.build_run_by(promise.from)) { return :kept }
  if week >= promise.due { :missed } else { none }
}

fn Wish.is_met_by(self, build: Build) -> Bool {
  match self {
    :part(part) => build.parts.has(part)
    :cure(fault) => not build.faults.has(fault)
  }
}

// Only the latest release counts, since an old one may date from before the fault was planted.
pub fn Wish.readiness(self, market: Market, workshop: Workshop) -> Readiness {
  if market.releases.last() is some(latest) and @is_met_by(latest.build) { return :in_the_post }
  is_done = match self {
    :part(part) => workshop.is_finished(part)
    :cure(fault) => workshop.bug(fault).fix is not none
  }

  if is_done { :ready_to_ship } else { :not_ready }
}

// At the end of a week, a request that wasn't answered lapses, and a new one may come.
pub fn Ledger.take_request(edit self, week: Int, cash: Int, market: Market, workshop: Workshop) {
  @waiting = none
  if week % weeks_allowed != 0 or cash < least_cash { return }

  due = week + weeks_allowed
  part = part_request(due, @askers, market, workshop)
  cure = cure_request(due, market, workshop)
  @waiting = if week % (2 * weeks_allowed) == 0 { cure else part } else { part else cure }
  if @waiting is some(request) { @askers.push(request.from) }
}

fn part_request(due: Int, askers: [Baker], market: Market, workshop: Workshop) -> Request? {
  // A disk that's posted on the due Friday is too late, so the last week is no use for building.
  parts = Part.all.filter(part => forecast.can_finish(workshop, part, weeks_allowed - 1))

  // Of several that tie, `min_by` returns the first.
  part = try parts.reversed().min_by(part => workshop.percent_built(part))
  by_arrival = market.customers.keys().filter(baker => market.has_subscriber(baker))
  from = try by_arrival.min_by(baker => askers.count(asker => asker == baker))
  Request { from, wish: :part(part), due }
}

fn cure_request(due: Int, market: Market, workshop: Workshop) -> Request? {
  letter = try market.letters.last_where(letter => {
    market.has_subscriber(letter.from) and workshop.bug(letter.symptom.fault).fix is none
  })

  Request { from: letter.from, wish: :cure(letter.symptom.fault), due }
}
