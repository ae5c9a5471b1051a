// The terms that the game's claims are written in. None of this runs.
part of game

// The known issues are just the faults on the disk that anyone has written about.
spec fn owns_up(release: Release, letters: [Letter]) -> Bool {
  every fault: Fault {
    (any issue in release.known_issues { issue.fault == fault })
      == (release.build.faults.has(fault)
        and (any letter in letters { letter.symptom.fault == fault }))
  }
}

// What the customers would make of a week if the studio were shut.
spec fn left_alone(before: Market, week: Int) -> Market {
  var after = copy before
  _ = after.pass_week(week)
  after
}

// The week has settled the promise just if its baker is satisfied or gone, and one who isn't
// satisfied by the due week is gone.
spec fn is_settled_fairly(before: Game, after: Game) -> Bool {
  promise = before.ledger.standing else return after.ledger.standing is none
  is_kept = promise_rules.is_satisfied(after.market, promise)
  is_gone = not after.market.has_subscriber(promise.from)
  promise_rules.was_just_kept(before.ledger, after.ledger) == is_kept
    and (after.ledger.standing is none) == (is_kept or is_gone)
    and (after.week < promise.due or is_kept or is_gone)
}

spec fn reward_between(before: Game, after: Game) -> Int {
  if promise_rules.was_just_kept(before.ledger, after.ledger) { 1500 } else { 0 }
}

// What was added to the diary accounts for what became of the customers.
spec fn is_recorded(before: Game, after: Game) -> Bool {
  if not before.diary.is_prefix_of(after.diary) { return false }
  heard = heard_in(after.diary[before.diary.size..])
  market.explains_versions(heard, before.market, after.market)
    and market.are_thanks_earned(heard, before.market, after.market)
}

proof fn records_add_up(first: Game, second: Game, third: Game) {
  require is_recorded(first, second) and is_recorded(second, third)
  require first.market.releases == second.market.releases
  require second.market.releases == third.market.releases
  require first.market.letters == second.market.letters
  claim is_recorded(first, third)

  prove third.diary[first.diary.size..]
    == second.diary[first.diary.size..] + third.diary[second.diary.size..]
  prove heard_in(third.diary[first.diary.size..])
    == heard_in(second.diary[first.diary.size..]) + heard_in(third.diary[second.diary.size..])
}

spec fn heard_in(entries: [Entry]) -> [News] {
  entries.filter_map(entry => if entry.event is :heard(news) { news } else { none })
}

// Each look in an investigation agrees with all the letters about that fault, and not just with the
// first. A timing fault vanishes on any of their trails, and a fault is found only in its own part.
spec fn agrees_with(letters: [Letter], event: Event) -> Bool {
  :worked(_, :investigated(fault, looks)) = event else return true
  every look in looks {
    is_on_a_trail = any letter in letters {
      letter.symptom.fault == fault and letter.symptom.trail.has(look.part)
    }

    (look.clue == :innocent) == (not is_on_a_trail)
      and (look.clue == :vanished) == (is_on_a_trail and fault.kind == :timing)
      and (look.clue != :solved or look.part == fault.part)
  }
}

// The event is this programmer's week, and if they were to build a part, then they did.
spec fn honors(duty: Duty, event: Event) -> Bool {
  :worked(who, work) = event else return false
  :build(planned) = duty.task else return who == duty.who
  who == duty.who and work is :built(part, _, _) | :finished(part) and part == planned
}
