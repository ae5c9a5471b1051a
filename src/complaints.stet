// The complaints desk. It files the letters about each fault as one numbered complaint, and says
// what those and the programmers' notes show.
import ./bakers { Baker }
import ./builds { Trail }
import ./faults { Fault }
import ./market { KnownIssue, Letter, Market }
import ./product { Part }
import ./workshop { Workshop, is_unfixed }

pub type Status =
  | open
  | vanished
  | unshipped                 // It's fixed, but not in any release.
  | uninstalled(List<Baker>)  // The fix is posted, but these writers still run the fault.
  | closed

pub data Complaint { number: Int, fault: Fault, letters: List<Letter>, status: Status }

// Returns the inbox, which has every complaint so far, including those that are closed.
pub fn all(market: Market, workshop: Workshop) -> List<Complaint> {
  claim result.map(complaint => complaint.fault) == reported_faults(market)
  claim every complaint in result { complaint.letters == letters_about(market, complaint.fault) }
  claim every complaint in result {
    complaint.is_unsolved() == is_unfixed(workshop.bugs, complaint.fault)
  }

  var inbox = List<Complaint>()
  for at, fault in reported_faults(market) {
    inbox.push(Complaint {
      number: number_at(at),
      fault,
      letters: letters_about(market, fault),
      status: status(market, workshop, fault),
    })
  }

  inbox
}

// Returns the faults that anyone has written about, in the order of their first letters.
pub fn reported_faults(market: Market) -> List<Fault> {
  claim every fault: Fault {
    result.has(fault) == (any letter in market.letters { letter.symptom.fault == fault })
  }

  Set.of(market.letters.map(letter => letter.symptom.fault)).keys()
}

// The player knows a complaint by its place among the reported faults, counting from 1.
fn number_at(position: Int) -> Int { position + 1 }

pub fn number_among(reported: [Fault], fault: Fault) -> Int {
  number_at(reported.find(fault) else panic("a complaint is named only once it has a letter"))
}

pub fn number_of(market: Market, fault: Fault) -> Int {
  number_among(reported_faults(market), fault)
}

// Returns the letters about this fault, oldest first.
pub fn letters_about(market: Market, fault: Fault) -> List<Letter> {
  market.letters.filter(letter => letter.symptom.fault == fault)
}

// Says whether a complaint about this fault is new to a player who has read these letters.
pub fn is_new(fault: Fault, already_read: [Letter]) -> Bool {
  not already_read.any(letter => letter.symptom.fault == fault)
}

// Looks up a number that the player typed.
pub fn find(inbox: [Complaint], number: Int) -> read Complaint? {
  inbox.first_where(complaint => complaint.number == number)
}

// Looks up the number in a job or a task.
pub fn numbered(inbox: [Complaint], number: Int) -> read Complaint {
  find(inbox, number) else panic("a job is refused unless its complaint exists")
}

fn status(market: Market, workshop: Workshop, fault: Fault) -> Status {
  claim (result is :open | :vanished) == is_unfixed(workshop.bugs, fault)

  bug = workshop.bug(fault)
  fix = bug.fix else return if bug.inquiry.has_vanished { :vanished } else { :open }
  if market.releases.all(release => release.week < fix.stamp.week) { return :unshipped }
  sufferers = market.sufferers(fault)
  if sufferers.is_empty() { :closed } else { :uninstalled(sufferers) }
}

// Returns the unsolved complaints. The one with the most letters is first, or the lowest number if
// they tie.
pub fn known_issues(inbox: [Complaint], workshop: Workshop) -> List<KnownIssue> {
  claim every fault: Fault {
    (any issue in result { issue.fault == fault })
      == (any complaint in inbox { complaint.fault == fault and complaint.is_unsolved() })
  }

  inbox
    .filter(complaint => complaint.is_unsolved())
    .sorted_by(complaint => (-complaint.letters.size, complaint.number))
    .map(complaint => KnownIssue {
      fault: complaint.fault,
      seen_in: complaint.part_to_quote(workshop),
    })
}

pub fn Complaint.is_unsolved(self) -> Bool { @status is :open | :vanished }

// Returns the writers who have yet to install its fix, once that's posted.
pub fn Complaint.waiting(self) -> List<Baker> {
  if @status is :uninstalled(bakers) { bakers } else { [] }
}

// Returns the trail of each of its letters, oldest first.
pub fn Complaint.trails(self) -> List<Trail> { @letters.map(letter => letter.symptom.trail) }

// Returns the parts where the letters say that it was seen.
pub fn Complaint.sightings(self) -> List<Part> {
  Part.all.filter(part => @letters.any(letter => letter.symptom.seen_in() == part))
}

// Returns the parts that could hold the fault, going by the map, the letters and the notes.
pub fn Complaint.suspects(self, workshop: Workshop) -> List<Part> {
  inquiry = workshop.bug(@fault).inquiry
  above = @sightings() + inquiry.traced_to
  Part.all.filter(suspect => {
    not inquiry.cleared.has(suspect) and above.all(part => workshop.web.rests_on(part, suspect))
  })
}

// A fix is quoted in the faulty part, but finding that part is the player's job. So this goes only
// by what the inbox shows, and comes to the faulty part once that's the only suspect or a letter
// has named it. Lower parts are listed first.
fn Complaint.part_to_quote(self, workshop: Workshop) -> Part {
  if @suspects(workshop) is [culprit] { return culprit }
  @sightings().first() else panic("a complaint has a letter")
}
