// Following a symptom down its trail, by adding logging to one part after another.
part of workshop

// Each point of mess adds to the chance of getting lost in a part, and tests take from it.
const lost_chance_per_mess = 5
const lost_chance_per_test_layer = 15

// What the studio has learned about a bug. The fault is in `traced_to` or below it, and isn't in
// any part that's `cleared`.
pub data Inquiry { traced_to: Part? = none, cleared: List<Part> = [], has_vanished: Bool = false }

// What came of looking in a part.
pub type Clue = innocent | comes_from(Part) | got_lost | vanished | solved

pub data Look { part: Part, clue: Clue }

// Spends a week on a symptom of a bug that hasn't been fixed. The first look is in `hunch`, if
// there is one, and the rest pick up the trail where it was left.
pub fn Workshop.investigate(edit self, stamp: Stamp, symptom: Symptom, hunch: Part?) -> List<Look> {
  require @bug(symptom.fault).fix is none

  var looks = List<Look>()
  for step in 0..stamp.who.looks {
    lead = @bug(symptom.fault).inquiry.traced_to else symptom.seen_in()
    part = if step == 0 { hunch else lead } else { lead }
    clue = @look_in(part, symptom)
    looks.push(Look { part, clue })
    if clue == :solved { @fix(symptom.fault, Fix { stamp, method: :complaint }) }
    if clue is :solved | :vanished { break }
  }

  looks
}

fn Workshop.look_in(edit self, part: Part, symptom: Symptom) -> Clue {
  // Just the timing faults vanish, and they do so whenever someone looks along their trail.
  claim (result == :vanished) == (symptom.fault.kind == :timing and symptom.trail.has(part))
  claim if result == :solved { part == symptom.trail[0] and symptom.fault.kind != :timing }

  @logged.push_unique(part)
  clue = @read_logs(part, symptom)
  edit inquiry = @bug(symptom.fault).inquiry
  match clue {
    :innocent => inquiry.cleared.push_unique(part)
    :comes_from(lower) => inquiry.narrow_to(lower)
    :vanished => {
      inquiry.narrow_to(part)
      inquiry.has_vanished = true
    }
    :got_lost | :solved => {}
  }

  clue
}

fn Workshop.read_logs(edit self, part: Part, symptom: Symptom) -> Clue {
  at = symptom.trail.find(part) else return :innocent
  if builds.is_masked(symptom, @logged) { return :vanished }

  condition = @condition(part)
  lost_chance =
    condition.mess * lost_chance_per_mess - condition.test_layers * lost_chance_per_test_layer
  if dice.happens(edit @rng, lost_chance) { return :got_lost }
  if at == 0 { :solved } else { :comes_from(symptom.trail[at - 1]) }
}

// A hunch may be further up the trail than the studio had got. Lower parts are listed first.
fn Inquiry.narrow_to(edit self, part: Part) {
  if @traced_to is some(known) and Int(known) < Int(part) { return }
  @traced_to = part
}
