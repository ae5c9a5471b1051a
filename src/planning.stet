// Turns each programmer's standing job into a task for the coming week. It goes only by what the
// player can see, and never by a hidden fault.
import ./complaints { Complaint, Status, numbered }
import ./forecast
import ./jobs { Delivery, Duty, Job, Lead, Task }
import ./product { Part }
import ./team { Programmer }
import ./workshop { Workshop }

// Returns a duty for each programmer, in the order that they work. Those who choose for themselves
// keep out of the others' way.
pub fn plan(
  jobs: Map<Programmer, Job>,
  workshop: Workshop,
  inbox: [Complaint],
  delivery: Delivery? = none,
) -> List<Duty> {
  // Nobody is sent to build a part that's blocked on Friday, or that they'd find finished.
  claim every at, duty in result {
    if duty.task is :build(part) { forecast.has_work_left(workshop, result[..at], part) }
  }

  var taken = jobs.filter_map(
    (who, job) => delivery_task(who, delivery) else named_task(job, workshop, inbox, [])
  )
  var duties = List<Duty>()
  for who, job in jobs {
    given = delivery_task(who, delivery) else named_task(job, workshop, inbox, duties)
    task = given else chosen_task(job, workshop, inbox, duties, taken)
    taken.push(task)
    duties.push(Duty { who, task })
  }

  duties
}

// Returns the job that follows a week on this task. Whoever starts to build a part, or to follow a
// complaint, stays with it.
pub fn next_job(job: Job, task: Task, inbox: [Complaint]) -> Job {
  match task {
    :build(part) => :features(part)
    :test(_) => :tests(none)
    :clean(_) => :cleanup(none)
    :investigate(lead) if numbered(inbox, lead.number).status == :open =>
      :complaints(Lead { number: lead.number })
    :investigate(_) | :house_call(:complaint(_)) => :complaints(none)
    :house_call(:delivery(_)) | :idle => job
  }
}

// Returns the job that a courier comes back to, given the week's duties and the inbox before and
// after them. A builder's needs no change, since the plan passes over a finished part.
pub fn job_after_delivery(
  job: Job,
  duties: [Duty],
  before: [Complaint],
  after: [Complaint],
) -> Job {
  match job {
    :cleanup(some(part)) if duties.any(duty => duty.task == :clean(part)) => :cleanup(none)
    :complaints(some(lead))
      if has_moved_on(numbered(before, lead.number).status, numbered(after, lead.number).status) =>
        :complaints(none)
    :features(_) | :tests(_) | :cleanup(_) | :complaints(_) => job
  }
}

// A house call is still needed while anyone is waiting for it.
fn has_moved_on(before: Status, after: Status) -> Bool {
  if before is :uninstalled(_) { after is not :uninstalled(_) } else { after != before }
}

fn delivery_task(who: Programmer, delivery: Delivery?) -> Task? {
  booked = try delivery
  if booked.courier == who { :house_call(:delivery(booked.host)) } else { none }
}

fn named_task(job: Job, workshop: Workshop, inbox: [Complaint], earlier: [Duty]) -> Task? {
  match job {
    :features(some(part)) if forecast.is_left_to_build(workshop, earlier, part) => :build(part)
    :tests(some(part)) => :test(part)
    :cleanup(some(part)) => :clean(part)
    :complaints(some(lead)) if numbered(inbox, lead.number).status is :uninstalled(_) =>
      :house_call(:complaint(lead.number))
    :complaints(some(lead)) => :investigate(lead)
    :features(_) | :tests(none) | :cleanup(none) | :complaints(none) => none
  }
}

fn chosen_task(
  job: Job,
  workshop: Workshop,
  inbox: [Complaint],
  earlier: [Duty],
  taken: [Task],
) -> Task {
  choice = match job {
    :features(_) => least_crowded_build(workshop, earlier, taken)
    :tests(_) => least_tested(workshop, taken)
    :cleanup(_) => most_cluttered(workshop, taken)
    :complaints(_) => loudest_complaint(inbox, taken) else needed_house_call(inbox, taken)
  }

  choice else :idle
}

// Several may share a part, but only if there's nothing else to build.
fn least_crowded_build(workshop: Workshop, earlier: [Duty], taken: [Task]) -> Task? {
  parts = Part.all.filter(part => forecast.is_left_to_build(workshop, earlier, part))
  :build(try parts.min_by(part => taken.count(task => task == :build(part))))
}

fn least_tested(workshop: Workshop, taken: [Task]) -> Task? {
  parts = Part.all.filter(part => workshop.is_finished(part) and not taken.has(:test(part)))
  :test(try parts.min_by(part => workshop.condition(part).weeks_tested))
}

fn most_cluttered(workshop: Workshop, taken: [Task]) -> Task? {
  parts = Part.all.filter(part => workshop.clutter(part) > 0 and not taken.has(:clean(part)))
  :clean(try parts.max_by(part => workshop.clutter(part)))
}

fn loudest_complaint(inbox: [Complaint], taken: [Task]) -> Task? {
  busy = taken.filter_map(task => if task is :investigate(lead) { lead.number } else { none })
  waiting = inbox.filter(complaint => complaint.status == :open and not busy.has(complaint.number))
  loudest = try waiting.max_by(complaint => complaint.letters.size)
  :investigate(Lead { number: loudest.number })
}

// One disk has every posted fix, so a customer needs one call, whatever they're waiting for.
fn needed_house_call(inbox: [Complaint], taken: [Task]) -> Task? {
  hosts = inbox
    .filter(complaint => taken.has(:house_call(:complaint(complaint.number))))
    .flat_map(complaint => complaint.waiting())
  needed = try inbox.first_where(complaint => {
    complaint.waiting()
      .any(baker => not hosts.has(baker) and not taken.has(:house_call(:delivery(baker))))
  })

  :house_call(:complaint(needed.number))
}
