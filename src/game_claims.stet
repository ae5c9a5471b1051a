// The rules that the game's claims name, by subject. None of this runs. Some are `pub` only because
// `stet check` takes a private one for unused if just a claim on every method names it.
part of game

// Releases

// Every fault on a disk is one that was planted, and so has a life story.
spec fn are_shipped_faults_planted(releases: [Release], workshop: Workshop) -> Bool {
  every release in releases, fault in release.build.faults {
    any bug in workshop.bugs { bug.fault == fault }
  }
}

// A part that has been shipped stays finished, so an unfixed fault in it is on every later disk.
spec fn are_shipped_parts_finished(releases: [Release], workshop: Workshop) -> Bool {
  every release in releases, part in release.build.parts { workshop.is_finished(part) }
}

// Every known issue is a fault that's really on that disk.
spec fn are_known_issues_real(releases: [Release]) -> Bool {
  every release in releases, issue in release.known_issues { release.build.faults.has(issue.fault) }
}

// The known issues are just the faults on the disk that anyone has written about.
spec fn owns_up(release: Release, letters: [Letter]) -> Bool {
  every fault: Fault {
    (any issue in release.known_issues { issue.fault == fault })
      == (release.build.faults.has(fault)
        and (any letter in letters { letter.symptom.fault == fault }))
  }
}

// Customers

// A customer's version changes only by installing the latest posted release, which goes in the
// diary. Thanks in the diary are for a fault that its writer no longer runs.
spec fn is_recorded(before: Game, after: Game) -> Bool {
  if not before.diary.is_prefix_of(after.diary) { return false }
  heard = heard_in(after.diary[before.diary.size..])
  market.explains_versions(heard, before.market, after.market)
    and market.are_thanks_earned(heard, before.market, after.market)
}

// Two steps that are each recorded are recorded together, since their diary entries join up.
proof fn records_add_up(first: Game, second: Game, third: Game) {
  require is_recorded(first, second) and is_recorded(second, third)
  require first.market.releases == second.market.releases
  require second.market.releases == third.market.releases
  require first.market.letters == second.market.letters
  claim is_recorded(first, third)

  prove third.diary[first.diary.size..]
    == second.diary[first.diary.size..] + third.diary[second.diary.size..]
  prove heard_in(third.diary[first.diary.size..])
    == heard_in(second.diary[first.diary.size..]) + heard_in(third.diary[second.diary.size..])
}

spec fn heard_in(entries: [Entry]) -> [News] {
  entries.filter_map(entry => if entry.event is :heard(news) { news } else { none })
}

// Each new complaint is from this week, and from the version that its writer runs.
pub spec fn are_new_letters_current(before: Game, after: Game) -> Bool {
  market.are_current(after.market, before.market.letters.size)
    and (every at in before.market.letters.size..after.market.letters.size {
      after.market.letters[at].week == after.week
    })
}

// What the customers would make of a week if the studio were shut.
spec fn left_alone(before: Market, week: Int) -> Market {
  var after = copy before
  _ = after.pass_week(week)
  after
}

// The programmers' work

// A timing fault vanishes whenever someone looks along the trail of any letter about it.
spec fn are_searches_truthful(before: Game, after: Game) -> Bool {
  every at in before.diary.size..after.diary.size {
    agrees_with(before.market.letters, after.diary[at].event)
  }
}

// Each look in an investigation agrees with all the letters about that fault, and not just with the
// first. A timing fault vanishes on any of their trails, and a fault is found only in its own part.
spec fn agrees_with(letters: [Letter], event: Event) -> Bool {
  :worked(_, :investigated(fault, looks)) = event else return true
  every look in looks {
    is_on_a_trail = any letter in letters {
      letter.symptom.fault == fault and letter.symptom.trail.has(look.part)
    }

    (look.clue == :innocent) == (not is_on_a_trail)
      and (look.clue == :vanished) == (is_on_a_trail and fault.kind == :timing)
      and (look.clue != :solved or look.part == fault.part)
  }
}

// Whoever the plan shows building a part does build it.
spec fn follows_plan(duties: [Duty], before: Game, after: Game) -> Bool {
  every duty in duties {
    any at in before.diary.size..after.diary.size { honors(duty, after.diary[at].event) }
  }
}

// The event is this programmer's week, and if they were to build a part, then they did.
spec fn honors(duty: Duty, event: Event) -> Bool {
  :worked(who, work) = event else return false
  :build(planned) = duty.task else return who == duty.who
  who == duty.who and work is :built(part, _, _) | :finished(part) and part == planned
}

spec fn has_house_call(duties: [Duty]) -> Bool {
  any duty in duties { duty.task is :house_call(_) }
}

// Cash

// The code changes only in a week whose wages were in the bank, and no move gains cash.
pub spec fn is_work_paid_for(before: Game, after: Game) -> Bool {
  if after.week == before.week {
    identical(after.workshop, before.workshop) and after.cash <= before.cash
  } else {
    after.week == before.week + 1 and before.cash >= payroll and after.cash < before.cash
  }
}

// Only working a week can leave too little to pay for the next.
pub spec fn keeps_next_wages(before: Game, after: Game) -> Bool {
  if after.week == before.week and before.cash >= payroll { after.cash >= payroll }
}

// This spells out the amount, so that a slip in `promise_rules.reward` breaks the proof and doesn't
// change the rule too.
spec fn reward_between(before: Game, after: Game) -> Int {
  if promise_rules.was_just_kept(before.ledger, after.ledger) { 1500 } else { 0 }
}

// Requests and promises

// A new game's ledger is in order, and it stays so from Friday to Friday.
pub spec fn keeps_ledger_in_order(before: Game, after: Game) -> Bool {
  if promise_rules.is_in_order(before.ledger, before.week) {
    promise_rules.is_in_order(after.ledger, after.week)
  }
}

// Each promise ends just once.
pub spec fn ends_promises_once(before: Game, after: Game) -> Bool {
  if promise_rules.is_in_order(before.ledger, before.week) {
    promise_rules.keeps_account(before.ledger, after.ledger)
  }
}

// Any part that a baker asks for can be finished by the Friday before it's due.
pub spec fn is_new_request_within_reach(before: Game, after: Game) -> Bool {
  if after.ledger.waiting is some(request)
      and request != before.ledger.waiting
      and request.wish is :part(part) {
    forecast.is_within_reach(after.workshop, part, request.due - 1 - after.week)
  }
}

// A promise is kept only if its baker runs what they asked for by the due Friday.
pub spec fn is_kept_only_if_met(before: Game, after: Game) -> Bool {
  if promise_rules.is_in_order(before.ledger, before.week)
      and promise_rules.was_just_kept(before.ledger, after.ledger) {
    before.ledger.standing is some(promise)
      and after.week <= promise.due
      and promise_rules.is_satisfied(after.market, promise)
  }
}

// The week has settled the promise just if its baker is satisfied or gone, and one who isn't
// satisfied by the due week is gone.
spec fn is_settled_fairly(before: Game, after: Game) -> Bool {
  promise = before.ledger.standing else return after.ledger.standing is none
  is_kept = promise_rules.is_satisfied(after.market, promise)
  is_gone = not after.market.has_subscriber(promise.from)
  promise_rules.was_just_kept(before.ledger, after.ledger) == is_kept
    and (after.ledger.standing is none) == (is_kept or is_gone)
    and (after.week < promise.due or is_kept or is_gone)
}
