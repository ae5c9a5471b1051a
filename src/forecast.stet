// Foresees on Friday how far the builders will get, or could get. No dice decide that.
part forecast_claims

import ./jobs { Duty, Task }
import ./product { Part }
import ./team { Programmer }
import ./workshop { Workshop }

// Says whether the part can be built as of this Friday, and the earlier duties won't finish it.
pub fn is_left_to_build(friday: Workshop, earlier: [Duty], part: Part) -> Bool {
  claim result == has_work_left(friday, earlier, part)

  if not friday.can_build(part) { return false }
  var progress = friday.condition(part).progress, tangles = friday.tangles_under(part)
  for at, duty in earlier {
    invariant progress == progress_after(friday, earlier[..at], part)
    invariant tangles == tangles_after(friday, earlier[..at], part)

    if duty.task == :build(part) { progress += duty.who.pace_over(tangles) }
    if duty.task is :clean(cleaned) { tangles.retain(tangle => tangle != cleaned) }
  }

  progress < part.effort
}

// Says whether the part can be built as of this Friday, and some choice of jobs would finish it
// within these weeks.
pub fn can_finish(friday: Workshop, part: Part, weeks: Size) -> Bool {
  claim if result { is_within_reach(friday, part, weeks) }

  friday.can_build(part) and can_finish_after(friday, [], part, weeks)
}

// Tries each task that could help, for each turn that's left after the earlier duties.
fn can_finish_after(friday: Workshop, earlier: [Duty], part: Part, weeks: Size) -> Bool {
  proved require friday.can_build(part) and is_schedule_for(earlier, weeks)
  claim if result { is_within_reach(friday, part, weeks) }

  if not is_left_to_build(friday, earlier, part) { return true }
  if earlier.size == weeks * Programmer.all.size { return false }
  who = Programmer.all[earlier.size % Programmer.all.size]
  tasks = [Task.build(part)][..] + friday.tangles_under(part).map(tangle => Task.clean(tangle))
  tasks.any(task => can_finish_after(friday, earlier + [Duty { who, task }], part, weeks))
}
