// The releases that have been posted, and the customers who run them. This module can't see the
// workshop, so a fix only gets here inside a release.
import random { Rng }
import ./bakers { Baker }
import ./builds { Build, Symptom, Trail }
import ./dice
import ./faults { Fault }
import ./product { Part, Web }

// What each customer pays for a week, in dollars.
pub const fee = 120

// The percentage of weeks in which a waiting prospect signs up.
const signup_chance = 70

// A customer uses one of this many corners of the product each week, and each fault lives in one.
const corners = 14

// Customers seldom use a part directly if others are meant to be built on it, so its faults tend to
// lie low until they can surface somewhere else. This percentage are noticed all the same.
const backstage_chance = 25

// The patience that's lost to a fault, and won back by a quiet week or by a fix that was asked for.
const annoyance = 2
const calm = 1
const gratitude = 3

// A customer waits this many weeks before writing about the same fault again.
const weeks_between_letters = 4

// A version is a position in the list of releases. Each keeps what was known when it was posted, so
// that its notes never change.
pub data Release {
  week: Int,
  build: Build,
  complaints: List<Fault> = [],         // The first is complaint 1.
  known_issues: List<KnownIssue> = [],  // The most pressing is first.
}

// An unsolved complaint. The notes quote it as a symptom in this part, which may not be the faulty
// one.
pub data KnownIssue { fault: Fault, seen_in: Part }

// One who has left stays in the books, and never comes back.
pub data Customer { version: Size, patience: Int }

pub type Mood = puzzled | furious | leaving

// A complaint. Its writer knows the symptom's effect and where it's seen, but not its trail.
pub data Letter { week: Int, from: Baker, version: Size, symptom: Symptom, mood: Mood }

pub type News = joined(Baker) | installed(Baker) | thanked(Baker, Fault)

pub type Market {
  pub readonly web: Web,
  pub readonly releases: List<Release>,
  pub readonly customers: Map<Baker, Customer>,
  pub readonly letters: List<Letter>,
  rng: Rng,
}
  // Everyone runs something that was really released.
  claim every _, customer in @customers { customer.version < @releases.size }

  // Every complaint is about a fault in the version that it names, seen in the faulty part or in
  // one that depends on it.
  claim every letter in @letters {
    letter.version < @releases.size
      and builds.is_real(@web, @releases[letter.version].build, letter.symptom)
  }

  // A timing fault is never reported through a part that had logging in that version.
  claim every letter in @letters {
    letter.version < @releases.size
      and not builds.is_masked(letter.symptom, @releases[letter.version].build.logged)
  }

  // Posted releases and letters are never changed or taken back.
  claim every method {
    (old @releases).is_prefix_of(@releases) and (old @letters).is_prefix_of(@letters)
  }

// Those who are said to have joined or installed run the latest release, and everyone else runs
// what they ran before.
pub spec fn explains_versions(news: [News], before: Market, after: Market) -> Bool {
  every baker: Baker {
    version = after.customers.get(baker)?.version
    if news.has(:joined(baker)) or news.has(:installed(baker)) {
      version is some(latest) and latest == after.releases.size - 1
    } else {
      version == before.customers.get(baker)?.version
    }
  }
}

// These bakers run the latest release, and nothing has changed for anyone else. Their patience
// is as it was, unless that release has rid them of a fault.
pub spec fn are_just_updated(bakers: [Baker], before: Market, after: Market) -> Bool {
  every baker: Baker {
    was = before.customers.get(baker)
    now = after.customers.get(baker)
    if bakers.has(baker) {
      now?.version is some(latest)
        and latest == after.releases.size - 1
        and (now?.patience == was?.patience
          or (any fault: Fault {
            is_exposed(before, baker, fault) and not is_exposed(after, baker, fault)
          }))
    } else {
      now == was
    }
  }
}

// The baker has left, and nothing else has changed.
pub spec fn is_just_cancelled(baker: Baker, before: Market, after: Market) -> Bool {
  identical(after, Market { ..before, customers: after.customers })
    and before.customers.get(baker) is some(was)
    and after.customers.get(baker) == Customer { ..was, patience: 0 }
    and (every other: Baker {
      other == baker or after.customers.get(other) == before.customers.get(other)
    })
}

// Thanks come from someone who had complained of the fault, and ran it, and now doesn't.
pub spec fn are_thanks_earned(news: [News], before: Market, after: Market) -> Bool {
  every baker: Baker, fault: Fault {
    if news.has(:thanked(baker, fault)) {
      (any letter in before.letters { letter.from == baker and letter.symptom.fault == fault })
        and is_exposed(before, baker, fault)
        and not is_exposed(after, baker, fault)
    }
  }
}

pub spec fn is_exposed(market: Market, baker: Baker, fault: Fault) -> Bool {
  market.customers.get(baker) is some(customer)
    and market.releases.get(customer.version) is some(release)
    and release.build.faults.has(fault)
}

// Each letter from this position on names the version that its writer runs.
pub spec fn are_current(market: Market, from: Int) -> Bool {
  every at in 0..market.letters.size {
    if at >= from {
      market.customers.get(market.letters[at].from)?.version == market.letters[at].version
    }
  }
}

// The baker has had a turn with the product, in the call that a claim is about.
spec fn has_had_a_turn(baker: Baker) -> Bool { Market.use_product(baker: baker) called }

// This is for the claims of other modules, which can't name a private method.
pub spec fn is_nobody_given_a_turn() -> Bool { Market.use_product never called }

// The baker was a customer who hadn't left, or has just joined.
spec fn is_due_a_turn(baker: Baker, before: Market, after: Market) -> Bool {
  is_subscriber(before, baker) or (after.customers.has(baker) and not before.customers.has(baker))
}

// The baker's patience has moved as one quiet week or one fault would move it.
spec fn shows_one_turn(baker: Baker, before: Market, after: Market) -> Bool {
  before.customers.get(baker) is some(was)
    and after.customers.get(baker) is some(now)
    and (now.patience == min(was.patience + calm, baker.patience)
      or now.patience == min(was.patience - annoyance, baker.patience))
}

spec fn is_subscriber(market: Market, baker: Baker) -> Bool {
  market.customers.get(baker) is some(customer) and customer.patience > 0
}

pub fn Customer.has_left(self) -> Bool { @patience <= 0 }

pub fn Customer.mood(self, baker: Baker) -> Mood {
  if @has_left() { return :leaving }
  if @patience * 2 <= baker.patience { :furious } else { :puzzled }
}

pub fn Market.new(web: Web, seed: u32) -> Market {
  Market { web, releases: [], customers: Map(), letters: [], rng: random.stream(seed, 2) }
}

pub fn Market.post(edit self, take release: Release) {
  claim @releases == old @releases + [old release]
  claim identical(@customers, old @customers)

  @releases.push(release)
}

// Returns the customers who haven't left.
pub fn Market.subscribers(self) -> List<Baker> {
  claim every baker: Baker { result.has(baker) == is_subscriber(self, baker) }
  claim every at in 0..result.size { not result[..at].has(result[at]) }

  Baker.all.filter(baker => @has_subscriber(baker))
}

pub fn Market.has_subscriber(self, baker: Baker) -> Bool {
  @customers.get(baker) is some(customer) and not customer.has_left()
}

pub fn Market.income(self) -> Int { @subscribers().size * fee }

// Letters that describe the same effect are filed as one complaint. This returns the fault behind
// each complaint, in the order that they first came in.
pub fn Market.complaints(self) -> List<Fault> {
  claim every fault: Fault {
    result.has(fault) == (any letter in @letters { letter.symptom.fault == fault })
  }

  Set.of(@letters.map(letter => letter.symptom.fault)).keys()
}

// The player knows a complaint by this number, which starts at 1.
pub fn Market.complaint_number(self, fault: Fault) -> Int? { (try @complaints().find(fault)) + 1 }

// Returns the trail of each letter about this fault, oldest first.
pub fn Market.trails(self, fault: Fault) -> List<Trail> {
  @letters.filter(letter => letter.symptom.fault == fault).map(letter => letter.symptom.trail)
}

pub fn Market.build_run_by(self, baker: Baker) -> read Build {
  @releases[@customers[baker].version].build
}

// Says whether the version that this customer runs has the fault.
pub fn Market.runs(self, baker: Baker, fault: Fault) -> Bool {
  @build_run_by(baker).faults.has(fault)
}

// Returns the subscribers who have complained of this fault, and whose version still has it.
pub fn Market.sufferers(self, fault: Fault) -> List<Baker> {
  @subscribers().filter(baker => @last_letter(baker, fault) is not none and @runs(baker, fault))
}

// The week's complaints are added to `letters`, and the rest of its news is returned.
pub fn Market.pass_week(edit self, week: Int) -> List<News> {
  claim @releases == old @releases
  claim are_current(self, old @letters.size)
  claim every at in old @letters.size..@letters.size { @letters[at].week == week }
  claim explains_versions(result, old self, self) and are_thanks_earned(result, old self, self)

  // Each subscriber gets just one turn, whatever disks are waiting, and nobody else gets any.
  claim every baker: Baker {
    has_had_a_turn(baker) == is_due_a_turn(baker, old self, self)
  }

  claim before Market.use_product(_, _, baker) { not has_had_a_turn(baker) }

  // Whoever installs nothing is neither spared that turn's effect nor given it twice.
  claim every baker: Baker {
    if is_subscriber(old self, baker) and not result.has(:installed(baker)) {
      shows_one_turn(baker, old self, self)
    }
  }

  var news = List<News>()
  if @releases.is_empty() { return news }

  for baker in @subscribers() {
    invariant explains_versions(news, old self, self) and are_thanks_earned(news, old self, self)

    invariant every other: Baker {
      is_subscriber(self, other) == is_subscriber(old self, other)
        and @customers.has(other) == (old @customers).has(other)
    }

    invariant every other: Baker {
      news.has(:installed(other)) or @customers.get(other) == old @customers.get(other)
    }

    if dice.happens(edit @rng, baker.habit.install_chance) { @install_latest(baker, edit news) }
  }

  @attract(edit news)
  users = @subscribers()

  // Installing and signing up lose nobody, so the subscribers are now just those who are due a
  // turn.
  prove every baker: Baker {
    is_subscriber(self, baker) == is_due_a_turn(baker, old self, self)
  }

  prove every baker: Baker { users.has(baker) == is_due_a_turn(baker, old self, self) }
  spec joined = self
  for at, baker in users {
    invariant every other: Baker { has_had_a_turn(other) == users[..at].has(other) }
    invariant every other: Baker {
      if users[..at].has(other) {
        shows_one_turn(other, joined, self)
      } else {
        @customers.get(other) == joined.customers.get(other)
      }
    }

    @use_product(week, baker)
  }

  news
}

// A programmer installs the latest release for each of these subscribers.
pub fn Market.visit(edit self, bakers: [Baker]) -> List<News> {
  claim are_just_updated(bakers, old self, self)
  claim explains_versions(result, old self, self) and are_thanks_earned(result, old self, self)

  var news = List<News>()
  for at, baker in bakers {
    invariant are_just_updated(bakers[..at], old self, self)
    invariant explains_versions(news, old self, self) and are_thanks_earned(news, old self, self)

    @install_latest(baker, edit news)
  }

  news
}

// The customer leaves, and writes no letter of complaint.
pub fn Market.cancel(edit self, baker: Baker) { @customers[baker].patience = 0 }

fn Market.install_latest(edit self, baker: Baker, edit news: List<News>) {
  claim every other: Baker { @customers.has(other) == (old @customers).has(other) }
  claim if is_subscriber(old self, baker) {
    every other: Baker { is_subscriber(self, other) == is_subscriber(old self, other) }
  }

  latest = @releases.size - 1
  previous = @customers[baker].version
  if previous == latest { return }
  @customers[baker].version = latest
  news.push(:installed(baker))

  cured = @releases[previous].build.faults.first_where(fault => {
    not @releases[latest].build.faults.has(fault) and @last_letter(baker, fault) is not none
  }) else return

  news.push(:thanked(baker, cured))
  @change_patience(baker, gratitude)
}

fn Market.use_product(edit self, week: Int, baker: Baker) {
  claim shows_one_turn(baker, old self, self)

  // A turn is one try of the version that they run, which moves their patience and nobody else's.
  claim stumble.calls.size == 1
  claim every stumble(_, build, _) returned symptom {
    was = old @customers[baker]
    change = if symptom is none { calm } else { -annoyance }
    build == @releases[was.version].build
      and @customers[baker].patience == min(was.patience + change, baker.patience)
  }

  claim every other: Baker {
    other == baker or @customers.get(other) == old @customers.get(other)
  }

  version = @customers[baker].version
  symptom = stumble(@web, @releases[version].build, edit @rng) else {
    @change_patience(baker, calm)
    return
  }

  @change_patience(baker, -annoyance)
  mood = @customers[baker].mood(baker)
  wrote_lately = @last_letter(baker, symptom.fault) is some(letter)
    and week - letter.week < weeks_between_letters
  if mood == :leaving or not wrote_lately {
    @letters.push(Letter { week, from: baker, version, symptom, mood })
  }
}

// Whatever is on a disk that a customer hasn't installed, they lose the same patience and write the
// same letter as if it had never been posted. This is only here to be proved.
pub fn posting_is_no_help(market: Market, release: Release, week: Int, baker: Baker) -> Bool {
  claim result

  var without = copy market, posted = copy market
  posted.post(release)
  without.use_product(week, baker)
  posted.use_product(week, baker)
  posted.customers == without.customers and posted.letters == without.letters
}

// Returns what goes wrong in a week of using this build, if anything does.
fn stumble(web: Web, build: Build, edit rng: Rng) -> Symptom? {
  fault = try build.faults.get(rng.below(max(corners, build.faults.size)))
  symptom = try build.provoke(web, fault, edit rng)
  is_behind_the_scenes = symptom.trail.size == 1 and not web.users(fault.part).is_empty()
  if is_behind_the_scenes and not dice.happens(edit rng, backstage_chance) { return none }
  symptom
}

fn Market.change_patience(edit self, baker: Baker, amount: Int) {
  edit customer = @customers[baker]
  customer.patience = min(customer.patience + amount, baker.patience)
}

fn Market.last_letter(self, baker: Baker, fault: Fault) -> read Letter? {
  @letters.last_where(letter => letter.from == baker and letter.symptom.fault == fault)
}

// The prototype is worth buying for two bakers, and each further part wins over one more.
fn Market.attract(edit self, edit news: List<News>) {
  claim (old news).is_prefix_of(news)
  claim every baker: Baker {
    if (old @customers).has(baker) { @customers.get(baker) == old @customers.get(baker) }
  }

  claim every baker: Baker {
    is_subscriber(self, baker) == is_due_a_turn(baker, old self, self)
  }

  latest = @releases.size - 1
  if @customers.size >= @releases[latest].build.parts.size - 2 { return }
  if not @customers.is_empty() and not dice.happens(edit @rng, signup_chance) { return }

  baker = @rng.choice(Baker.all.filter(baker => not @customers.has(baker)))
    else panic("there are as many bakers as the whole product attracts")
  @customers[baker] = Customer { version: latest, patience: baker.patience }
  news.push(:joined(baker))
}
