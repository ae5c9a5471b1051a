// Turns each programmer's standing job into a task for the coming week. It goes only by what the
// player can see, and never by a hidden fault.
import ./product { Part }
import ./team { Programmer }
import ./workshop { Workshop }

// A job may name a target. Without one, or once that's done, the programmer chooses.
pub type Job = features(Part?) | tests(Part?) | cleanup(Part?)

pub type Task = build(Part) | test(Part) | clean(Part) | idle

pub data Duty { who: Programmer, task: Task }

// Returns a duty for each programmer. Those who choose for themselves keep out of the others' way.
pub fn plan(jobs: Map<Programmer, Job>, workshop: Workshop) -> List<Duty> {
  var taken = jobs.values().filter_map(job => named_task(job, workshop)), duties = List<Duty>()
  for who, job in jobs {
    task = named_task(job, workshop) else chosen_task(job, workshop, taken)
    taken.push(task)
    duties.push(Duty { who, task })
  }

  duties
}

// Returns the job that follows a week on this task. Whoever starts to build a part stays with it.
pub fn next_job(job: Job, task: Task) -> Job {
  match task {
    :build(part) => :features(part)
    :test(_) => :tests(none)
    :clean(_) => :cleanup(none)
    :idle => job
  }
}

fn named_task(job: Job, workshop: Workshop) -> Task? {
  match job {
    :features(some(part)) if workshop.can_build(part) => :build(part)
    :tests(some(part)) => :test(part)
    :cleanup(some(part)) => :clean(part)
    :features(_) | :tests(none) | :cleanup(none) => none
  }
}

fn chosen_task(job: Job, workshop: Workshop, taken: [Task]) -> Task {
  match job {
    :features(_) => {
      // Several may share a part, but only if there's nothing else to build.
      part = Part.all
          .filter(part => workshop.can_build(part))
          .min_by(part => taken.count(task => task == :build(part)))
        else return :idle
      :build(part)
    }
    :tests(_) => {
      part = Part.all
          .filter(part => workshop.is_finished(part) and not taken.has(:test(part)))
          .min_by(part => workshop.condition(part).test_layers)
        else return :idle
      :test(part)
    }
    :cleanup(_) => {
      part = Part.all
          .filter(part => workshop.condition(part).mess > 0 and not taken.has(:clean(part)))
          .max_by(part => workshop.condition(part).mess)
        else return :idle
      :clean(part)
    }
  }
}
