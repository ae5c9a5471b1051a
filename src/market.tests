import ./product { Part }

fn release_with(faults: [Fault]) -> Release {
  Release { week: 0, build: Build { parts: Part.all, faults, logged: [] } }
}

fn Market.pass(edit self, weeks: Int) -> List<News> {
  var news = List<News>()
  for week in 1..=weeks { news += @pass_week(week) }
  news
}

// Returns a market in which every baker runs a first release that has no faults.
fn sold_out(seed: u32) -> Market {
  var market = Market.new(Web.new(seed), seed)
  market.post(release_with([]))
  while market.customers.size < Baker.all.size { _ = market.pass(1) }
  market
}

test "nobody buys before there's a release, and a small one sells little" {
  var market = Market.new(Web.new(1), 1)
  expect market.pass(10).is_empty() and market.income() == 0
  parts: List<Part> = [:storage, :clock, :network, :recipes]
  market.post(Release { week: 10, build: Build { parts, faults: [], logged: [] } })
  expect market.pass(1) is [:joined(_)]
  _ = market.pass(30)
  expect market.income() == 2 * fee
}

test "a disk takes at least a week to be installed, and some bakers take longer" {
  var market = sold_out(1)
  market.post(release_with([]))
  expect market.customers.all((_, customer) => customer.version == 0)
  _ = market.pass(1)
  expect market.customers[:gus].version == 1
  expect market.customers.any((_, customer) => customer.version == 0)
  _ = market.pass(60)
  expect market.customers.all((_, customer) => customer.version == 1)
}

test "nobody complains about a release that has no faults" (seed: u32) {
  var market = sold_out(seed)
  _ = market.pass(30)
  expect market.letters.is_empty() and market.subscribers().size == Baker.all.size
}

test "a posted fix helps only those who have installed it" {
  var market = sold_out(1)
  market.post(release_with([:epoch, :noon, :dozen]))
  _ = market.pass(30)
  market.post(release_with([]))
  var late_letters = 0, thanks = 0
  for week in 31..90 {
    thanks += market.pass_week(week).count(news => news is :thanked(_, _))
    for letter in market.letters.filter(letter => letter.week == week) {
      expect letter.version == 1 and market.customers[letter.from].version == 1
      late_letters += 1
    }
  }

  expect late_letters > 0 and thanks > 0
}

test "until someone installs it, a disk with every fix is the same as one with none, or no disk" (
  seed: u32,
) {
  // So few parts attract just one customer, so nobody else's install ends the comparison.
  parts: List<Part> = [:storage, :clock, :network]
  faults = Fault.all.filter(fault => parts.has(fault.part))
  broken = Build { parts, faults, logged: [] }
  var no_disk = Market.new(Web.new(seed), seed)
  no_disk.post(Release { week: 0, build: broken })
  [:joined(baker)] = no_disk.pass(1) else panic("so few parts attract just one customer")

  var no_fixes = copy no_disk, all_fixes = copy no_disk
  no_fixes.post(Release { week: 1, build: broken })
  all_fixes.post(Release { week: 1, build: Build { ..broken, faults: [] } })
  for week in 2..100 {
    _ = no_disk.pass_week(week)
    news = all_fixes.pass_week(week)
    expect no_fixes.pass_week(week).first() == news.first()
    if news.has(:installed(baker)) { return }
    expect all_fixes.customers == no_disk.customers and all_fixes.letters == no_disk.letters
    expect all_fixes.customers == no_fixes.customers and all_fixes.letters == no_fixes.letters
  }
}

type Step = post | house_call(Baker) | pass

test "a week without faults calms each subscriber just once, whatever disks are waiting" (
  seed: u32,
  steps: List<Step>,
) {
  var market = sold_out(seed), week = 0
  for step in steps {
    // Nobody's patience is full, so that every turn shows.
    for _, edit customer in market.customers { customer.patience = 1 }
    match step {
      :post => market.post(release_with([]))
      :house_call(baker) => _ = market.call_on([baker])
      :pass => {
        week += 1
        _ = market.pass_week(week)
      }
    }

    expect market.customers.all(
      (_, customer) => customer.patience == if step == :pass { 2 } else { 1 }
    )
  }
}

test "a dreadful release drives everyone away for good, each with a last letter" (seed: u32) {
  var market = sold_out(seed)
  market.post(release_with(Fault.all))
  _ = market.pass(200)
  for baker in Baker.all {
    moods = market.letters.filter(letter => letter.from == baker).map(letter => letter.mood)
    expect moods.first() == :puzzled and moods.find(:leaving) == moods.size - 1
  }

  market.post(release_with([]))
  expect market.pass(10).is_empty() and market.income() == 0
}
