// The studio as a whole: its cash, its code and its customers. The moves are in this module's
// parts.
part game_orders, game_deals, game_shipping, game_week, game_diary, game_claims

import ./bakers { Baker }
import ./builds { Build }
import ./complaints { Complaint }
import ./events { Entry, Event, Work }
import ./faults { Fault }
import ./forecast
import ./jobs { Delivery, Duty, Job, Lead, Purpose }
import ./market { Letter, Market, News, Release }
import ./planning
import ./product { Part, Web }
import ./promise_rules { Ledger, Request }
import ./team { Programmer }
import ./workshop { Evidence, Stamp, Workshop }

// All amounts are in dollars.
pub const payroll = 3000
pub const postage = 400
const starting_cash = 26 * payroll

pub type Game {
  pub readonly seed: u32,
  pub readonly week: Int,  // This many weeks have been worked, and it's Friday afternoon.
  pub readonly cash: Int,
  pub readonly workshop: Workshop,
  pub readonly market: Market,
  pub readonly diary: List<Entry>,
  pub readonly ledger: Ledger,
  jobs: Map<Programmer, Job>,
  delivery: Delivery? = none,  // This is booked for next week.
}
  claim @cash >= 0
  claim @market.web == @workshop.web  // Symptoms spread through the same web that the map shows.

  // What's on the disks. game_claims.stet spells out these rules, and those below.
  claim are_shipped_faults_planted(@market.releases, @workshop)
  claim are_shipped_parts_finished(@market.releases, @workshop)
  claim are_known_issues_real(@market.releases)

  // No move forgets a bug or undoes a fix, even by replacing the whole workshop.
  claim every pub method { workshop.keeps_history(old @workshop.bugs, @workshop.bugs) }

  // What the customers run, and what they write.
  claim every pub method { is_recorded(old self, self) }
  claim every pub method { are_new_letters_current(old self, self) }

  // The customers get their week just when the studio does, house calls or not, and no extra turn.
  claim every pub method { Market.pass_week.calls.size == @week - old @week }
  claim every pub method { @week != old @week or market.is_nobody_given_a_turn() }

  // Cash.
  claim every pub method { is_work_paid_for(old self, self) }
  claim every pub method { keeps_next_wages(old self, self) }

  // Requests and promises.
  claim every pub method { keeps_ledger_in_order(old self, self) }
  claim every pub method { ends_promises_once(old self, self) }
  claim every pub method { is_new_request_within_reach(old self, self) }
  claim every pub method { is_kept_only_if_met(old self, self) }

// A move that's refused changes nothing.
pub type Refusal =
  | already_finished(Part)
  | blocked(Part, List<Part>)
  | not_started(Part)
  | no_such_complaint
  | fix_not_shipped
  | complaint_closed
  | no_cash_for_payroll
  | no_cash_for_postage
  | postage_takes_wages
  | already_shipped
  | unfinished
  | no_request
  | nothing_to_deliver
  | too_many_couriers

pub fn Game.new(seed: u32) -> Game {
  claim result.week == 0 and result.cash == 26 * payroll
  claim promise_rules.is_in_order(result.ledger, 0)

  web = Web.new(seed)
  Game {
    seed,
    week: 0,
    cash: starting_cash,
    workshop: Workshop.new(web, seed),
    market: Market.new(web, seed),
    diary: [],
    ledger: Ledger.new(),
    jobs: Map.of(Programmer.all, who => (who, Job.features(none))),
  }
}

pub fn Game.complaints(self) -> List<Complaint> { complaints.all(@market, @workshop) }

pub fn Game.plan(self) -> List<Duty> { planning.plan(@jobs, @workshop, @complaints(), @delivery) }

pub fn Game.can_pay_wages(self) -> Bool { @cash >= payroll }
