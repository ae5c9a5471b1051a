// The complaints desk: what the letters and the programmers' notes say about each complaint.
import ./bakers { Baker }
import ./faults { Fault }
import ./market { KnownIssue, Letter, Market }
import ./product { Part }
import ./workshop { Workshop }

pub type Status =
  | open
  | vanished
  | unshipped                 // It's fixed, but not in any release.
  | uninstalled(List<Baker>)  // The fix is posted, but these writers still run the fault.
  | closed

pub data Complaint { number: Int, fault: Fault, letters: List<Letter>, status: Status }

pub fn all(market: Market, workshop: Workshop) -> List<Complaint> {
  claim result.map(complaint => complaint.fault) == market.complaints()
  claim every complaint in result {
    complaint.is_unsolved() == is_unfixed(workshop, complaint.fault)
  }

  var complaints = List<Complaint>()
  for at, fault in market.complaints() {
    letters = market.letters.filter(letter => letter.symptom.fault == fault)
    complaints.push(Complaint {
      number: at + 1,
      fault,
      letters,
      status: status(market, workshop, fault),
    })
  }

  complaints
}

spec fn is_unfixed(workshop: Workshop, fault: Fault) -> Bool {
  any bug in workshop.bugs { bug.fault == fault and bug.fix is none }
}

fn status(market: Market, workshop: Workshop, fault: Fault) -> Status {
  claim (result is :open | :vanished) == is_unfixed(workshop, fault)

  bug = workshop.bug(fault)
  fix = bug.fix else return if bug.inquiry.has_vanished { :vanished } else { :open }
  if market.releases.all(release => release.week < fix.stamp.week) { return :unshipped }
  sufferers = market.sufferers(fault)
  if sufferers.is_empty() { :closed } else { :uninstalled(sufferers) }
}

// Returns the unsolved complaints. The one with the most letters is first, or the lowest number if
// they tie.
pub fn known_issues(inbox: [Complaint], workshop: Workshop) -> List<KnownIssue> {
  claim every fault: Fault {
    (any issue in result { issue.fault == fault })
      == (any complaint in inbox { complaint.fault == fault and complaint.is_unsolved() })
  }

  inbox
    .filter(complaint => complaint.is_unsolved())
    .sorted_by(complaint => (-complaint.letters.size, complaint.number))
    .map(complaint => KnownIssue {
      fault: complaint.fault,
      seen_in: complaint.part_to_quote(workshop),
    })
}

pub fn Complaint.is_unsolved(self) -> Bool { @status is :open | :vanished }

// Returns the writers who have yet to install its fix, once that's posted.
pub fn Complaint.waiting(self) -> List<Baker> {
  if @status is :uninstalled(bakers) { bakers } else { [] }
}

// Returns the parts where the letters say that it was seen.
pub fn Complaint.sightings(self) -> List<Part> {
  Part.all.filter(part => @letters.any(letter => letter.symptom.seen_in() == part))
}

// Returns the parts that could hold the fault, going by the map, the letters and the notes.
pub fn Complaint.suspects(self, workshop: Workshop) -> List<Part> {
  inquiry = workshop.bug(@fault).inquiry
  above = @sightings() + inquiry.traced_to
  Part.all.filter(suspect => {
    not inquiry.cleared.has(suspect) and above.all(part => workshop.web.rests_on(part, suspect))
  })
}

// A fix is quoted in the faulty part, but finding that part is the player's job. So this goes only
// by what the inbox shows, and comes to the faulty part once that's the only suspect or a letter
// has named it. Lower parts are listed first.
fn Complaint.part_to_quote(self, workshop: Workshop) -> Part {
  if @suspects(workshop) is [culprit] { return culprit }
  @sightings().first() else panic("a complaint has a letter")
}
