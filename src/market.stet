// The releases that have been posted, and the customers who run them. This module can't see the
// workshop, so a fix only gets here inside a release.
part market_week, market_claims

import random { Rng }
import ./bakers { Baker }
import ./builds { Build, Symptom }
import ./dice
import ./faults { Fault }
import ./product { Part, Web }

// What each customer pays for a week, in dollars.
pub const fee = 120

// A version is a position in the list of releases. Each keeps what was known when it was posted, so
// that its notes never change.
pub data Release {
  week: Int,
  build: Build,
  reported_faults: List<Fault> = [],    // These had a complaint number by then.
  known_issues: List<KnownIssue> = [],  // The most pressing is first.
}

// An unsolved complaint. The notes quote it as a symptom in this part, which may not be the faulty
// one.
pub data KnownIssue { fault: Fault, seen_in: Part }

// One who has left stays in the books, and never comes back.
pub data Customer { version: Size, patience: Int }

pub type Mood = puzzled | furious | leaving

// A complaint. Its writer knows the symptom's effect and where it's seen, but not its trail.
pub data Letter { week: Int, from: Baker, version: Size, symptom: Symptom, mood: Mood }

pub type News = joined(Baker) | installed(Baker) | thanked(Baker, Fault)

pub type Market {
  pub readonly web: Web,
  pub readonly releases: List<Release>,
  pub readonly customers: Map<Baker, Customer>,
  pub readonly letters: List<Letter>,
  rng: Rng,
}
  // Everyone runs something that was really released.
  claim every _, customer in @customers { customer.version < @releases.size }

  // Every complaint is about a fault in the version that it names, seen in the faulty part or in
  // one that depends on it.
  claim every letter in @letters {
    letter.version < @releases.size
      and builds.is_real(@web, @releases[letter.version].build, letter.symptom)
  }

  // A timing fault is never reported through a part that had logging in that version.
  claim every letter in @letters {
    letter.version < @releases.size
      and not builds.is_masked(letter.symptom, @releases[letter.version].build.logged)
  }

  // Posted releases and letters are never changed or taken back.
  claim every method {
    (old @releases).is_prefix_of(@releases) and (old @letters).is_prefix_of(@letters)
  }

pub fn Customer.has_left(self) -> Bool { @patience <= 0 }

pub fn Customer.mood(self, baker: Baker) -> Mood {
  if @has_left() { return :leaving }
  if @patience * 2 <= baker.patience { :furious } else { :puzzled }
}

pub fn Market.new(web: Web, seed: u32) -> Market {
  Market { web, releases: [], customers: Map(), letters: [], rng: random.stream(seed, 2) }
}

pub fn Market.post(edit self, take release: Release) {
  claim @releases == old @releases + [old release]
  claim identical(@customers, old @customers)

  @releases.push(release)
}

// Returns the customers who haven't left.
pub fn Market.subscribers(self) -> List<Baker> {
  claim every baker: Baker { result.has(baker) == is_subscriber(self, baker) }
  claim every at in 0..result.size { not result[..at].has(result[at]) }

  Baker.all.filter(baker => @has_subscriber(baker))
}

pub fn Market.has_subscriber(self, baker: Baker) -> Bool {
  @customers.get(baker) is some(customer) and not customer.has_left()
}

pub fn Market.income(self) -> Int { @subscribers().size * fee }

pub fn Market.build_run_by(self, baker: Baker) -> read Build {
  @releases[@customers[baker].version].build
}

pub fn Market.runs_latest(self, baker: Baker) -> Bool {
  @customers[baker].version == @releases.size - 1
}

// Says whether the version that this customer runs has the fault.
pub fn Market.runs(self, baker: Baker, fault: Fault) -> Bool {
  @build_run_by(baker).faults.has(fault)
}

// Returns the subscribers who have complained of this fault, and whose version still has it.
pub fn Market.sufferers(self, fault: Fault) -> List<Baker> {
  @subscribers().filter(baker => @last_letter(baker, fault) is not none and @runs(baker, fault))
}

// The customer leaves, and writes no letter of complaint.
pub fn Market.cancel(edit self, baker: Baker) { @customers[baker].patience = 0 }

fn Market.last_letter(self, baker: Baker, fault: Fault) -> read Letter? {
  @letters.last_where(letter => letter.from == baker and letter.symptom.fault == fault)
}
