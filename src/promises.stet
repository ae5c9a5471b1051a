// What the bakers ask for, and what comes of it. No dice decide any of this.
import ./bakers { Baker }
import ./faults { Fault }
import ./market { Market }
import ./product { Part }
import ./workshop { Workshop }

// A request comes after this many weeks, and is due when the next one comes.
const weeks_allowed = 3

// Nobody asks anything of a studio with fewer dollars than this.
const least_cash = 9000

pub type Wish = part(Part) | cure(Fault)

pub data Request { from: Baker, wish: Wish, due: Int }

pub type Ledger {
  pub readonly waiting: Request? = none,
  askers: List<Baker> = [],  // This has an entry for every request so far.
}

pub fn Ledger.new() -> Ledger { Ledger {} }

// At the end of a week, a request that wasn't answered lapses, and a new one may come.
pub fn Ledger.take_request(edit self, week: Int, cash: Int, market: Market, workshop: Workshop) {
  @waiting = none
  if week % weeks_allowed != 0 or cash < least_cash { return }

  due = week + weeks_allowed
  part = part_request(due, @askers, market, workshop)
  cure = cure_request(due, market, workshop)
  @waiting = if week % (2 * weeks_allowed) == 0 { cure else part } else { part else cure }
  if @waiting is some(request) { @askers.push(request.from) }
}

fn part_request(due: Int, askers: [Baker], market: Market, workshop: Workshop) -> Request? {
  // Of several that tie, `min_by` returns the first.
  parts = Part.all.filter(part => workshop.can_build(part)).reversed()
  part = try parts.min_by(part => workshop.percent_built(part))
  by_arrival = market.customers.keys().filter(baker => market.has_subscriber(baker))
  from = try by_arrival.min_by(baker => askers.count(asker => asker == baker))
  Request { from, wish: :part(part), due }
}

fn cure_request(due: Int, market: Market, workshop: Workshop) -> Request? {
  letter = try market.letters.last_where(letter => {
    market.has_subscriber(letter.from) and workshop.bug(letter.symptom.fault).fix is none
  })

  Request { from: letter.from, wish: :cure(letter.symptom.fault), due }
}
