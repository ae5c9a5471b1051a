fn new_workshop(seed: u32) -> Workshop { Workshop.new(Web.new(seed), seed) }

// Has one programmer build the whole product, and returns the number of weeks that it took.
fn Workshop.build_all(edit self, who: Programmer) -> Int {
  var weeks = 0
  while Part.all.first_where(part => @can_build(part)) is some(part) {
    weeks += 1
    @build(weeks, who, part)
  }

  weeks
}

test "the prototype is finished, and has a fault in each part" (seed: u32) {
  workshop = new_workshop(seed)
  expect Part.all.filter(part => workshop.is_finished(part)) == prototype
  expect workshop.bugs.map(bug => bug.fault.part) == prototype
}

test "a part waits for those that it relies on" {
  workshop = new_workshop(1)
  expect workshop.can_build(:money) and not workshop.can_build(:storage)
  expect not workshop.can_build(:invoices) and workshop.blockers(:invoices).has(:orders)
}

test "a tangled part slows down the work above it" {
  var workshop = new_workshop(1)
  workshop.build(1, :otto, :accounts)
  expect workshop.condition(:accounts).progress == 3
  workshop.conditions[Int(Part.storage)].mess = tangled_mess
  workshop.build(2, :otto, :accounts)
  expect workshop.condition(:accounts).progress == 5
}

test "anyone can finish, and plants faults only in or just below their work" (
  seed: u32,
  who: Programmer,
) {
  var workshop = new_workshop(seed)
  _ = workshop.build_all(who)
  expect Part.all.all(part => workshop.is_finished(part))
  expect Set.of(workshop.bugs.map(bug => bug.fault)).size == workshop.bugs.size
  for bug in workshop.bugs {
    :building(_, author, part) = bug.origin else continue
    expect author == who
    expect bug.fault.part == part or workshop.web.needs(part).has(bug.fault.part)
  }
}

test "Mina is faster than Otto, and plants more faults" {
  var mina_bugs = 0, otto_bugs = 0
  for seed in 0..20 {
    var hasty = new_workshop(u32(seed)), careful = new_workshop(u32(seed))
    expect hasty.build_all(:mina) < careful.build_all(:otto)
    mina_bugs += hasty.bugs.size
    otto_bugs += careful.bugs.size
  }

  expect mina_bugs > otto_bugs
}
