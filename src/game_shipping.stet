// Posting a release, and launching 1.0.
part of game

// Posts a disk to every customer. Nobody has it yet when this returns.
pub fn Game.ship(edit self) {
  claim if fails { identical(self, old self) }
  claim succeeds
    == ((postage <= old @cash < payroll or old @cash >= payroll + postage)
      and (old @market.releases).last()?.week != old @week)
  claim if succeeds {
    @market.releases.last() is some(release)
      and @market.releases == old @market.releases + [release]
      and release.week == @week
      and workshop.is_copy_of(@workshop, release.build)
      and @cash == old @cash - postage
  }

  claim if succeeds {
    @market.releases.last() is some(release) and owns_up(release, @market.letters)
  }

  claim identical(@market.customers, old @market.customers)
  claim identical(@workshop, old @workshop)
  claim @cash <= old @cash

  if @market.releases.last()?.week == @week { fail Refusal.already_shipped }
  if @cash < postage { fail Refusal.no_cash_for_postage }
  if @can_pay_wages() and @cash - postage < payroll { fail Refusal.postage_takes_wages }
  @cash -= postage
  @market.post(@todays_release())
}

fn Game.todays_release(self) -> Release {
  claim result.week == @week and workshop.is_copy_of(@workshop, result.build)
  claim owns_up(result, @market.letters)

  build = @workshop.snapshot()
  inbox = @complaints()

  // A complaint's part was on an earlier disk, so its fault is on this one unless it's been fixed.
  prove every letter in @market.letters { @workshop.is_finished(letter.symptom.fault.part) }
  prove every complaint in inbox { complaints.reported_faults(@market).has(complaint.fault) }
  prove every complaint in inbox { build.parts.has(complaint.fault.part) }
  prove every complaint in inbox { complaint.is_unsolved() == build.faults.has(complaint.fault) }
  prove every letter in @market.letters {
    any complaint in inbox { complaint.fault == letter.symptom.fault }
  }

  Release {
    week: @week,
    build,
    reported_faults: complaints.reported_faults(@market),
    known_issues: complaints.known_issues(inbox, @workshop),
  }
}

// Returns version 1.0. It has to be finished, unless there's no cash left to finish it with.
pub fn Game.launch(self) -> Build {
  claim succeeds == (@cash < payroll or (every part: Part { @workshop.is_finished(part) }))
  claim if succeeds { workshop.is_copy_of(@workshop, result) }
  claim if succeeds and @cash >= payroll {
    every part: Part { result.parts.has(part) }
  }

  if @can_pay_wages() and not @workshop.is_complete() { fail Refusal.unfinished }
  @workshop.snapshot()
}
