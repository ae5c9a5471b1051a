// Foresees on Friday how far the builders will get, or could get. No dice decide that.
import ./jobs { Duty, Task }
import ./product { Part }
import ./team { Programmer }
import ./workshop { Workshop }

// Says whether the part can be built as of this Friday, and the earlier duties won't finish it.
pub fn is_left_to_build(friday: Workshop, earlier: [Duty], part: Part) -> Bool {
  claim result == is_in_store(friday, earlier, part)

  if not friday.can_build(part) { return false }
  var progress = friday.condition(part).progress, tangles = friday.tangles_under(part)
  for at, duty in earlier {
    invariant progress == progress_after(friday, earlier[..at], part)
    invariant tangles == tangles_after(friday, earlier[..at], part)

    if duty.task == :build(part) { progress += duty.who.pace_over(tangles) }
    if duty.task is :clean(cleaned) { tangles.retain(tangle => tangle != cleaned) }
  }

  progress < part.effort
}

// Says whether the part can be built as of this Friday, and some choice of jobs would finish it
// within these weeks.
pub fn can_finish(friday: Workshop, part: Part, weeks: Size) -> Bool {
  claim if result { is_within_reach(friday, part, weeks) }

  friday.can_build(part) and can_finish_after(friday, [], part, weeks)
}

// Tries each task that could help, for each turn that's left after the earlier duties.
fn can_finish_after(friday: Workshop, earlier: [Duty], part: Part, weeks: Size) -> Bool {
  proved require friday.can_build(part) and fit_in(earlier, weeks)
  claim if result { is_within_reach(friday, part, weeks) }

  if not is_left_to_build(friday, earlier, part) { return true }
  if earlier.size == weeks * Programmer.all.size { return false }
  who = Programmer.all[earlier.size % Programmer.all.size]
  tasks = [Task.build(part)][..] + friday.tangles_under(part).map(tangle => Task.clean(tangle))
  tasks.any(task => can_finish_after(friday, earlier + [Duty { who, task }], part, weeks))
}

// The rest is for the proofs that these answers are right, and that the week bears them out.
pub spec fn is_in_store(friday: Workshop, earlier: [Duty], part: Part) -> Bool {
  friday.can_build(part) and progress_after(friday, earlier, part) < part.effort
}

// The part can be built as of this Friday, and some duties that fit in these weeks would finish it.
pub spec fn is_within_reach(friday: Workshop, part: Part, weeks: Int) -> Bool {
  friday.can_build(part)
    and (any duties: List<Duty> {
      fit_in(duties, weeks) and progress_after(friday, duties, part) >= part.effort
    })
}

// Each programmer has one duty a week, and they work in their usual order.
spec fn fit_in(duties: [Duty], weeks: Int) -> Bool {
  duties.size <= weeks * Programmer.all.size
    and (every at, duty in duties { duty.who == Programmer.all[at % Programmer.all.size] })
}

spec fn progress_after(friday: Workshop, done: [Duty], part: Part) -> Int {
  last = done.last() else return friday.condition(part).progress
  earlier = done[..done.size - 1]
  gain = if last.task == :build(part) {
    last.who.pace - tangles_after(friday, earlier, part).size
  } else {
    0
  }

  progress_after(friday, earlier, part) + gain
}

spec fn tangles_after(friday: Workshop, done: [Duty], part: Part) -> [Part] {
  last = done.last() else return friday.tangles_under(part)
  tangles = tangles_after(friday, done[..done.size - 1], part)
  if last.task is :clean(cleaned) { tangles.filter(tangle => tangle != cleaned) } else { tangles }
}

// A week on this duty adds the builder's pace to the part that's built. It changes no other part's
// progress, and no other part's mess unless it's cleaned.
pub spec fn is_effect_of(duty: Duty, before: Workshop, after: Workshop) -> Bool {
  after.web == before.web and every part: Part {
    was = before.condition(part)
    now = after.condition(part)
    if duty.task == :build(part) {
      now.progress
        == min(was.progress + duty.who.pace - before.tangles_under(part).size, part.effort)
    } else {
      now.progress == was.progress
        and now.mess == if duty.task == :clean(part) { 0 } else { was.mess }
    }
  }
}

// The duties that are done have left the workshop just as far on as was foreseen.
pub spec fn is_on_course(friday: Workshop, done: [Duty], now: Workshop) -> Bool {
  now.web == friday.web
    and (every part: Part {
      if friday.is_finished(part) { now.is_finished(part) }
    })
    and (every part: Part {
      if friday.can_build(part) {
        now.condition(part).progress == min(progress_after(friday, done, part), part.effort)
          and now.tangles_under(part) == tangles_after(friday, done, part)
      }
    })
}

pub proof fn can_start(friday: Workshop, done: [Duty], now: Workshop) {
  require is_on_course(friday, done, now)
  claim every part: Part {
    if is_in_store(friday, done, part) { now.can_build(part) }
  }
}

proof fn tangles_change(duty: Duty, before: Workshop, after: Workshop, part: Part) {
  require is_effect_of(duty, before, after)
  require if duty.task is :build(built) { not before.web.needs(part).has(built) }
  claim after.tangles_under(part)
    == if duty.task is :clean(cleaned) {
      before.tangles_under(part).filter(tangle => tangle != cleaned)
    } else {
      before.tangles_under(part)
    }

  if duty.task is :clean(cleaned) {
    filter_same(
      before.web.needs(part),
      used => after.is_tangled(used),
      used => before.is_tangled(used) and used != cleaned,
    )
    filter_twice(
      before.web.needs(part),
      used => before.is_tangled(used),
      tangle => tangle != cleaned,
    )
  } else {
    filter_same(
      before.web.needs(part),
      used => after.is_tangled(used),
      used => before.is_tangled(used),
    )
  }
}

proof fn filter_twice(parts: [Part], first: fn(Part) -> Bool, second: fn(Part) -> Bool) {
  claim parts.filter(first).filter(second) == parts.filter(part => first(part) and second(part))
}

pub proof fn stays_on_course(
  friday: Workshop,
  duties: [Duty],
  at: Size,
  before: Workshop,
  after: Workshop,
) {
  require at < duties.size
  require is_on_course(friday, duties[..at], before) and is_effect_of(duties[at], before, after)
  require if duties[at].task is :build(part) { is_in_store(friday, duties[..at], part) }
  claim is_on_course(friday, duties[..at + 1], after)

  prove every part: Part {
    if friday.can_build(part) {
      after.tangles_under(part) == tangles_after(friday, duties[..at + 1], part)
    }
  } by {
    tangles_change(duties[at], before, after, part)
  }
}
