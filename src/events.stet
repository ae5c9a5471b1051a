// What the player gets to hear about. Planting a fault isn't an event, so that it stays a secret.
import ./bakers { Baker }
import ./faults { Fault }
import ./market { News }
import ./product { Part }
import ./team { Programmer }
import ./workshop { Look }

pub type Event = worked(Programmer, Work) | heard(News)

// What came of a programmer's week.
pub type Work =
  | built(Part, percent: Int, tangles: List<Part>)
  | finished(Part)
  | tested(Part, caught: List<Fault>)
  | cleaned(Part, removed: List<Fault>)
  | investigated(Fault, List<Look>)
  | called_on(List<Baker>)
  | not_needed  // A colleague got there first.
  | idled

pub data Entry { week: Int, event: Event }
