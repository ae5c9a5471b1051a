// Giving the programmers their jobs, and refusing those that can't be done.
part of game

pub fn Game.assign(edit self, team: [Programmer], job: Job) {
  claim if fails { identical(self, old self) }

  if @objection(job) is some(refusal) { fail refusal }
  for who in team { @jobs[who] = job }
  if @delivery is some(booked) and team.has(booked.courier) { @delivery = none }
}

fn Game.objection(self, job: Job) -> Refusal? {
  match job {
    :features(some(part)) if @workshop.is_finished(part) => :already_finished(part)
    :features(some(part)) if not @workshop.can_build(part) =>
      :blocked(part, @workshop.blockers(part))
    :tests(some(part)) | :cleanup(some(part)) if not @workshop.is_started(part) =>
      :not_started(part)
    :complaints(some(lead)) => @objection_to(lead)
    :features(_) | :tests(_) | :cleanup(_) | :complaints(none) => none
  }
}

fn Game.objection_to(self, lead: Lead) -> Refusal? {
  inbox = @complaints()
  complaint = complaints.find(inbox, lead.number) else return :no_such_complaint
  if complaint.status == :unshipped { return :fix_not_shipped }
  if complaint.status == :closed { return :complaint_closed }
  if lead.hunch is some(part) and not @workshop.is_started(part) { return :not_started(part) }
  none
}
