// The releases that have been posted, and the customers who run them. This module can't see the
// workshop, so a fix only gets here inside a release.
import random { Rng }
import ./bakers { Baker }
import ./builds { Build }
import ./dice

// What each customer pays for a week, in dollars.
pub const fee = 120

// The percentage of weeks in which a waiting prospect signs up.
const signup_chance = 70

// A version is a position in the list of releases.
pub data Release { week: Int, build: Build }

pub data Customer { version: Size }

pub type News = joined(Baker) | installed(Baker)

pub type Market {
  pub readonly releases: List<Release>,
  pub readonly customers: Map<Baker, Customer>,
  rng: Rng,
}
  // Everyone runs something that was really released.
  claim every _, customer in @customers { customer.version < @releases.size }

pub fn Market.new(seed: u32) -> Market {
  Market { releases: [], customers: Map(), rng: random.stream(seed, 2) }
}

pub fn Market.post(edit self, take release: Release) {
  claim @releases == old @releases + [old release]
  claim identical(@customers, old @customers)

  @releases.push(release)
}

pub fn Market.income(self) -> Int { @customers.size * fee }

pub fn Market.pass_week(edit self) -> List<News> {
  claim @releases == old @releases

  var news = List<News>()
  if @releases.is_empty() { return news }

  for baker in @customers.keys() {
    if dice.happens(edit @rng, baker.habit.install_chance) { @install_latest(baker, edit news) }
  }

  @attract(edit news)
  news
}

fn Market.install_latest(edit self, baker: Baker, edit news: List<News>) {
  latest = @releases.size - 1
  if @customers[baker].version == latest { return }
  @customers[baker].version = latest
  news.push(:installed(baker))
}

// The prototype is worth buying for two bakers, and each further part wins over one more.
fn Market.attract(edit self, edit news: List<News>) {
  latest = @releases.size - 1
  if @customers.size >= @releases[latest].build.parts.size - 2 { return }
  if not @customers.is_empty() and not dice.happens(edit @rng, signup_chance) { return }

  baker = @rng.choice(Baker.all.filter(baker => not @customers.has(baker))) else return
  @customers[baker] = Customer { version: latest }
  news.push(:joined(baker))
}
