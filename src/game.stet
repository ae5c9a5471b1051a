// The studio as a whole: its cash, its code and its customers. The moves are in this module's
// parts.
part game_orders, game_deals, game_shipping, game_week, game_diary, game_claims

import ./bakers { Baker }
import ./builds { Build }
import ./complaints { Complaint }
import ./events { Entry, Event, Work }
import ./faults { Fault }
import ./forecast
import ./jobs { Delivery, Duty, Job, Lead, Purpose }
import ./market { Letter, Market, News, Release }
import ./planning
import ./product { Part, Web }
import ./promise_rules { Ledger, Request }
import ./team { Programmer }
import ./workshop { Evidence, Stamp, Workshop }

// All amounts are in dollars.
pub const payroll = 3000
pub const postage = 400
const starting_cash = 26 * payroll

pub type Game {
  pub readonly seed: u32,
  pub readonly week: Int,  // This many weeks have been worked, and it's Friday afternoon.
  pub readonly cash: Int,
  pub readonly workshop: Workshop,
  pub readonly market: Market,
  pub readonly diary: List<Entry>,
  pub readonly ledger: Ledger,
  jobs: Map<Programmer, Job>,
  delivery: Delivery? = none,  // This is booked for next week.
}
  claim @cash >= 0

  // Symptoms spread through the same web that the map shows.
  claim @market.web == @workshop.web

  // Every fault on a disk is one that was planted, and so has a life story.
  claim every release in @market.releases, fault in release.build.faults {
    any bug in @workshop.bugs { bug.fault == fault }
  }

  // A part that has been shipped stays finished, so an unfixed fault in it is on every later disk.
  claim every release in @market.releases, part in release.build.parts {
    @workshop.is_finished(part)
  }

  // Every known issue is a fault that's really on that disk.
  claim every release in @market.releases, issue in release.known_issues {
    release.build.faults.has(issue.fault)
  }

  // A customer's version changes only by installing the latest posted release, which goes in the
  // diary. Thanks in the diary are for a fault that its writer no longer runs.
  claim every pub method { is_recorded(old self, self) }

  // Each new complaint is from this week, and from the version that its writer runs.
  claim every pub method {
    market.are_current(@market, old @market.letters.size)
      and (every at in old @market.letters.size..@market.letters.size {
        @market.letters[at].week == @week
      })
  }

  // No move forgets a bug or undoes a fix, even by replacing the whole workshop.
  claim every pub method { workshop.keeps_history(old @workshop.bugs, @workshop.bugs) }

  // The code changes only in a week whose wages were in the bank, and no move gains cash.
  claim every pub method {
    if @week == old @week {
      identical(@workshop, old @workshop) and @cash <= old @cash
    } else {
      @week == old @week + 1 and old @cash >= payroll and @cash < old @cash
    }
  }

  // Only working a week can leave too little to pay for the next.
  claim every pub method {
    if @week == old @week and old @cash >= payroll { @cash >= payroll }
  }

  // The customers get their week just when the studio does, house calls or not, and no extra turn.
  claim every pub method { Market.pass_week.calls.size == @week - old @week }
  claim every pub method { @week != old @week or market.is_nobody_given_a_turn() }

  // A new game's ledger is in order, and it stays so from Friday to Friday.
  claim every pub method {
    if promise_rules.is_in_order(old @ledger, old @week) {
      promise_rules.is_in_order(@ledger, @week)
    }
  }

  // Each promise ends just once.
  claim every pub method {
    if promise_rules.is_in_order(old @ledger, old @week) {
      promise_rules.keeps_account(old @ledger, @ledger)
    }
  }

  // Any part that a baker asks for can be finished by the Friday before it's due.
  claim every pub method {
    if @ledger.waiting is some(request)
        and request != old @ledger.waiting
        and request.wish is :part(part) {
      forecast.is_within_reach(@workshop, part, request.due - 1 - @week)
    }
  }

  // A promise is kept only if its baker runs what they asked for by the due Friday.
  claim every pub method {
    if promise_rules.is_in_order(old @ledger, old @week)
        and promise_rules.was_just_kept(old @ledger, @ledger) {
      old @ledger.standing is some(promise)
        and @week <= promise.due
        and promise_rules.is_satisfied(@market, promise)
    }
  }

// A move that's refused changes nothing.
pub type Refusal =
  | already_finished(Part)
  | blocked(Part, List<Part>)
  | not_started(Part)
  | no_such_complaint
  | fix_not_shipped
  | complaint_closed
  | no_cash_for_payroll
  | no_cash_for_postage
  | postage_takes_wages
  | already_shipped
  | unfinished
  | no_request
  | nothing_to_deliver
  | too_many_couriers

pub fn Game.new(seed: u32) -> Game {
  claim result.week == 0 and result.cash == 26 * payroll
  claim promise_rules.is_in_order(result.ledger, 0)

  web = Web.new(seed)
  Game {
    seed,
    week: 0,
    cash: starting_cash,
    workshop: Workshop.new(web, seed),
    market: Market.new(web, seed),
    diary: [],
    ledger: Ledger.new(),
    jobs: Map.of(Programmer.all, who => (who, Job.features(none))),
  }
}

pub fn Game.complaints(self) -> List<Complaint> { complaints.all(@market, @workshop) }

pub fn Game.plan(self) -> List<Duty> { planning.plan(@jobs, @workshop, @complaints(), @delivery) }

pub fn Game.can_pay_wages(self) -> Bool { @cash >= payroll }
