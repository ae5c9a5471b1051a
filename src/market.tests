import ./faults { Fault }
import ./product { Part }

fn release_with(faults: [Fault]) -> Release {
  Release { week: 0, build: Build { parts: Part.all, faults, logged: [] } }
}

fn Market.pass(edit self, weeks: Int) -> List<News> {
  var news = List<News>()
  for _ in 0..weeks { news += @pass_week() }
  news
}

// Returns a market in which every baker runs a first release that has no faults.
fn sold_out(seed: u32) -> Market {
  var market = Market.new(seed)
  market.post(release_with([]))
  while market.customers.size < Baker.all.size { _ = market.pass_week() }
  market
}

test "nobody buys before there's a release, and a small one sells little" {
  var market = Market.new(1)
  expect market.pass(10).is_empty() and market.income() == 0
  parts: List<Part> = [:storage, :clock, :network, :recipes]
  market.post(Release { week: 10, build: Build { parts, faults: [], logged: [] } })
  expect market.pass(1) is [:joined(_)]
  _ = market.pass(30)
  expect market.income() == 2 * fee
}

test "a disk takes at least a week to be installed, and some bakers take longer" {
  var market = sold_out(1)
  market.post(release_with([]))
  expect market.customers.all((_, customer) => customer.version == 0)
  _ = market.pass(1)
  expect market.customers[:gus].version == 1
  expect market.customers.any((_, customer) => customer.version == 0)
  _ = market.pass(60)
  expect market.customers.all((_, customer) => customer.version == 1)
}
