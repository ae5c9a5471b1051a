// The terms that the market's claims are written in, and a claim about two markets. The game runs
// none of this.
part of market

// Those who are said to have joined or installed run the latest release, and everyone else runs
// what they ran before.
pub spec fn explains_versions(news: [News], before: Market, after: Market) -> Bool {
  every baker: Baker {
    version = after.customers.get(baker)?.version
    if news.has(:joined(baker)) or news.has(:installed(baker)) {
      version is some(latest) and latest == after.releases.size - 1
    } else {
      version == before.customers.get(baker)?.version
    }
  }
}

// These bakers run the latest release, and nothing has changed for anyone else. Their patience
// is as it was, unless that release has rid them of a fault.
pub spec fn are_just_updated(bakers: [Baker], before: Market, after: Market) -> Bool {
  every baker: Baker {
    was = before.customers.get(baker)
    now = after.customers.get(baker)
    if bakers.has(baker) {
      now?.version is some(latest)
        and latest == after.releases.size - 1
        and (now?.patience == was?.patience
          or (any fault: Fault {
            is_exposed(before, baker, fault) and not is_exposed(after, baker, fault)
          }))
    } else {
      now == was
    }
  }
}

// The baker has left, and nothing else has changed.
pub spec fn is_just_cancelled(baker: Baker, before: Market, after: Market) -> Bool {
  identical(after, Market { ..before, customers: after.customers })
    and before.customers.get(baker) is some(was)
    and after.customers.get(baker) == Customer { ..was, patience: 0 }
    and (every other: Baker {
      other == baker or after.customers.get(other) == before.customers.get(other)
    })
}

// Thanks come from someone who had complained of the fault, and ran it, and now doesn't.
pub spec fn are_thanks_earned(news: [News], before: Market, after: Market) -> Bool {
  every baker: Baker, fault: Fault {
    if news.has(:thanked(baker, fault)) {
      (any letter in before.letters { letter.from == baker and letter.symptom.fault == fault })
        and is_exposed(before, baker, fault)
        and not is_exposed(after, baker, fault)
    }
  }
}

pub spec fn is_exposed(market: Market, baker: Baker, fault: Fault) -> Bool {
  market.customers.get(baker) is some(customer)
    and market.releases.get(customer.version) is some(release)
    and release.build.faults.has(fault)
}

// Each letter from this position on names the version that its writer runs.
pub spec fn are_current(market: Market, from: Int) -> Bool {
  every at in 0..market.letters.size {
    if at >= from {
      market.customers.get(market.letters[at].from)?.version == market.letters[at].version
    }
  }
}

// The baker has had a turn with the product, in the call that a claim is about.
spec fn has_had_a_turn(baker: Baker) -> Bool { Market.use_product(baker: baker) called }

// This is for the claims of other modules, which can't name a private method.
pub spec fn is_nobody_given_a_turn() -> Bool { Market.use_product never called }

// The baker was a customer who hadn't left, or has just joined.
spec fn is_due_a_turn(baker: Baker, before: Market, after: Market) -> Bool {
  is_subscriber(before, baker) or (after.customers.has(baker) and not before.customers.has(baker))
}

// The baker's patience has moved as one quiet week or one fault would move it.
spec fn shows_one_turn(baker: Baker, before: Market, after: Market) -> Bool {
  before.customers.get(baker) is some(was)
    and after.customers.get(baker) is some(now)
    and (now.patience == min(was.patience + calm, baker.patience)
      or now.patience == min(was.patience - annoyance, baker.patience))
}

spec fn is_subscriber(market: Market, baker: Baker) -> Bool {
  market.customers.get(baker) is some(customer) and customer.patience > 0
}

// Whatever is on a disk that a customer hasn't installed, they lose the same patience and write the
// same letter as if it had never been posted. This is only here to be proved.
pub fn posting_is_no_help(market: Market, release: Release, week: Int, baker: Baker) -> Bool {
  claim result

  var without = copy market, posted = copy market
  posted.post(release)
  without.use_product(week, baker)
  posted.use_product(week, baker)
  posted.customers == without.customers and posted.letters == without.letters
}
