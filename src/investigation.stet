// Following a complaint down its trails, by adding logging to one part after another.
part of workshop

// Each point of mess adds to the chance of getting lost in a part that isn't tidy, and tests take
// from it.
const lost_chance_per_mess = 5
const lost_chance_per_test_layer = 15

// What there is to find out about a complaint: the trail of each of its letters, oldest first.
pub data Evidence { fault: Fault, trails: List<Trail> } where trails.size > 0

// What the studio has learned about a bug. The fault is in or below every part in `traced_to`, and
// isn't in any part that's `cleared`.
pub data Inquiry {
  traced_to: List<Part> = [],
  cleared: List<Part> = [],
  has_vanished: Bool = false,
}

// What came of looking in a part.
pub type Clue = innocent | comes_from(Part) | got_lost | vanished | solved

pub data Look { part: Part, clue: Clue }

// A part is called innocent only if it's on no trail. Just the timing faults vanish, and they do so
// whenever someone looks along any of their trails. A fault is found only where a trail starts.
pub spec fn is_truthful(evidence: Evidence, look: Look) -> Bool {
  is_on_a_trail = any trail in evidence.trails { trail.has(look.part) }
  (look.clue == :innocent) == (not is_on_a_trail)
    and (look.clue == :vanished) == (is_on_a_trail and evidence.fault.kind == :timing)
    and (look.clue != :solved or (any trail in evidence.trails { trail[0] == look.part }))
}

// Spends a week on a bug that hasn't been fixed. The first look is in `hunch`, if there is one, and
// the rest pick up the trail where it was left.
pub fn Workshop.investigate(
  edit self,
  stamp: Stamp,
  evidence: Evidence,
  hunch: Part?,
) -> List<Look> {
  require @bug(evidence.fault).fix is none
  claim every look in result { is_truthful(evidence, look) }
  claim result.size > 0 and (hunch is none or result[0].part == hunch)

  // No search is lost to the mess in a tidy part.
  claim every look in result {
    if look.clue == :got_lost { (old self).condition(look.part).tidiness() != :tidy }
  }

  var looks = List<Look>()
  for step in 0..stamp.who.looks {
    lead = @bug(evidence.fault).inquiry.lead(evidence)
    part = if step == 0 { hunch else lead } else { lead }
    clue = @look_in(part, evidence)
    looks.push(Look { part, clue })
    if clue == :solved { @fix(evidence.fault, Fix { stamp, method: :complaint }) }
    if clue is :solved | :vanished { break }
  }

  looks
}

fn Workshop.look_in(edit self, part: Part, evidence: Evidence) -> Clue {
  claim is_truthful(evidence, Look { part, clue: result })

  @logged.push_unique(part)
  clue = @read_logs(part, evidence)
  edit inquiry = @bugs[@position(evidence.fault)].inquiry
  match clue {
    :innocent => inquiry.cleared.push_unique(part)
    :comes_from(lower) => inquiry.traced_to.push_unique(lower)
    :vanished => {
      inquiry.traced_to.push_unique(part)
      inquiry.has_vanished = true
    }
    :got_lost | :solved => {}
  }

  clue
}

fn Workshop.read_logs(edit self, part: Part, evidence: Evidence) -> Clue {
  trail = evidence.trails.first_where(trail => trail.has(part)) else return :innocent
  if builds.is_masked(Symptom { fault: evidence.fault, trail }, @logged) { return :vanished }

  // The dice are rolled even in a tidy part. Skipping that would change the rest of a seeded game.
  if dice.happens(edit @rng, @condition(part).lost_chance()) { return :got_lost }
  at = trail.find(part) else panic("this trail has the part")
  if at == 0 { :solved } else { :comes_from(trail[at - 1]) }
}

fn Condition.lost_chance(self) -> Int {
  if @tidiness() == :tidy { return 0 }
  @mess * lost_chance_per_mess - @test_layers() * lost_chance_per_test_layer
}

fn Evidence.first_sighting(self) -> Part { @trails[0][@trails[0].size - 1] }

// A hunch may be further up than the search had got, or even than where it starts, so this is the
// lowest of those parts and not the latest. Lower parts are listed first.
fn Inquiry.lead(self, evidence: Evidence) -> Part {
  start = evidence.first_sighting()
  Part.all[..Int(start)].first_where(part => @traced_to.has(part)) else start
}
