import random

// Provokes one fault many times, and returns the parts where it was seen.
fn sightings(web: Web, build: Build, fault: Fault) -> Set<Part> {
  var rng = random.new(1), seen = Set<Part>()
  for _ in 0..2000 {
    if build.provoke(web, fault, edit rng) is some(symptom) { seen.add(symptom.seen_in()) }
  }

  seen
}

fn with_every_fault(logged: [Part]) -> Build {
  Build { parts: Part.all, faults: Fault.all, logged }
}

test "a fault shows in its own part and all that depend on it, and nowhere else" {
  web = Web.new(each(1, 2, 3))
  fault = each(Fault.all)
  expect sightings(web, with_every_fault([]), fault)
    == Set.of(Part.all.filter(part => web.rests_on(part, fault.part)))
}

test "a fault that isn't in the build never shows" {
  build = Build { parts: Part.all, faults: [:noon], logged: [] }
  expect sightings(Web.new(1), build, :epoch).is_empty()
}

test "a symptom never shows in a part that was left out of the build" {
  build = Build { parts: [:clock, :network], faults: [:epoch], logged: [] }
  expect sightings(Web.new(1), build, :epoch) == Set.of([Part.clock, :network])
}

test "logging hides a timing fault from the logged part and those above it" {
  web = Web.new(1)
  expect sightings(web, with_every_fault([:money]), :lost_payment).is_empty()
  expect sightings(web, with_every_fault([:vans]), :twin_cakes) == Set.of([Part.orders, :invoices])
  expect sightings(web, with_every_fault(Part.all), :icing_note).size == 3
}

test "no two faults look alike, and every part can get a timing fault" {
  expect Set.of(Fault.all.map(fault => "{fault.effect}")).size == Fault.all.size
  for part in Part.all {
    expect Fault.all.any(fault => fault.part == part and fault.kind == :timing)
  }
}
