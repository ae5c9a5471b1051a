// One version of the product, and the ways in which its faults can show.
import random { Rng }
import ./dice
import ./faults { Fault }
import ./product { Link, Part, Web }

// The percentage of the time that a fault's damage is passed up one more link before anyone sees
// it.
const spread_chance = 90

pub data Build { parts: List<Part>, faults: List<Fault>, logged: List<Part> }

// The trail runs from the faulty part up to the part where the symptom is seen.
pub data Symptom { fault: Fault, trail: Trail }
pub type Trail = List<Part> where it.size > 0

pub fn Symptom.seen_in(self) -> Part { @trail[@trail.size - 1] }

// The symptom comes from a fault that this build has, and each part on its trail is in the build
// and relies on the one before.
pub spec fn is_real(web: Web, build: Build, symptom: Symptom) -> Bool {
  build.faults.has(symptom.fault)
    and symptom.trail[0] == symptom.fault.part
    and (every part in symptom.trail { build.parts.has(part) })
    and (every at in 1..symptom.trail.size {
      web.links.has(Link { user: symptom.trail[at], used: symptom.trail[at - 1] })
    })
}

// Logging slows a part just enough to hide a timing fault whose trail passes through it.
pub fn is_masked(symptom: Symptom, logged: [Part]) -> Bool {
  claim result
    == (symptom.fault.kind == :timing and (any part in logged { symptom.trail.has(part) }))

  symptom.fault.kind == :timing and symptom.trail.any(part => logged.has(part))
}

// Says whether the logging hides this fault everywhere, and not just along some trails. Every trail
// starts in the fault's own part, so that's the one to ask about.
pub fn is_hidden_by(logged: [Part], fault: Fault) -> Bool {
  is_masked(Symptom { fault, trail: [fault.part] }, logged)
}

pub fn Build.hides(self, fault: Fault) -> Bool { is_hidden_by(@logged, fault) }

// Sets off a fault, and returns what the user sees, if anything.
pub fn Build.provoke(self, web: Web, fault: Fault, edit rng: Rng) -> Symptom? {
  claim if result is some(symptom) { symptom.fault == fault and is_real(web, self, symptom) }
  claim if result is some(symptom) { not is_masked(symptom, @logged) }

  // Only logging can keep a fault from showing, and only a timing fault.
  claim if @faults.has(fault) and @parts.has(fault.part) {
    if fault.kind != :timing or @logged.is_empty() { result is not none }
  }

  if not @faults.has(fault) or not @parts.has(fault.part) { return none }

  var symptom = Symptom { fault, trail: [fault.part] }
  while dice.happens(edit rng, spread_chance) {
    invariant symptom.fault == fault and is_real(web, self, symptom)

    users = web.users(symptom.seen_in()).filter(user => @parts.has(user))
    if users.is_empty() { break }
    symptom.trail.push(users[rng.below(users.size)])
  }

  if is_masked(symptom, @logged) { none } else { symptom }
}
