// What the forecast's answers mean, and the proof that a week bears them out. None of this runs.
part of forecast

// This is what `is_left_to_build` answers: the part can be built as of this Friday, and the earlier
// duties leave it unfinished.
pub spec fn has_work_left(friday: Workshop, earlier: [Duty], part: Part) -> Bool {
  friday.can_build(part) and progress_after(friday, earlier, part) < part.effort
}

// This is what a yes from `can_finish` means: the part can be built as of this Friday, and some
// schedule for these weeks would finish it.
pub spec fn is_within_reach(friday: Workshop, part: Part, weeks: Int) -> Bool {
  friday.can_build(part)
    and (any duties: List<Duty> {
      is_schedule_for(duties, weeks) and progress_after(friday, duties, part) >= part.effort
    })
}

// The duties take no more than these weeks, with one a week for each programmer, in their usual
// order.
spec fn is_schedule_for(duties: [Duty], weeks: Int) -> Bool {
  duties.size <= weeks * Programmer.all.size
    and (every at, duty in duties { duty.who == Programmer.all[at % Programmer.all.size] })
}

// How far the part gets with these duties done, if nothing stops it at its full effort.
spec fn progress_after(friday: Workshop, done: [Duty], part: Part) -> Int {
  last = done.last() else return friday.condition(part).progress
  earlier = done[..done.size - 1]
  gain = if last.task == :build(part) {
    last.who.pace - tangles_after(friday, earlier, part).size
  } else {
    0
  }

  progress_after(friday, earlier, part) + gain
}

// Friday's tangles under the part, less those that these duties clean up.
spec fn tangles_after(friday: Workshop, done: [Duty], part: Part) -> [Part] {
  last = done.last() else return friday.tangles_under(part)
  tangles = tangles_after(friday, done[..done.size - 1], part)
  if last.task is :clean(cleaned) { tangles.filter(tangle => tangle != cleaned) } else { tangles }
}

// The rest proves that a real week follows the forecast, one duty at a time. The week's loop keeps
// `is_on_course` true. Before each duty, `work_left_can_be_built` shows that it can be carried out.
// The workshop then changes as `is_effect_of` says, and `stays_on_course` takes the next step.

// A week on this duty adds the builder's pace to the part that's built. It changes no other part's
// progress, and no other part's mess unless it's cleaned.
pub spec fn is_effect_of(duty: Duty, before: Workshop, after: Workshop) -> Bool {
  after.web == before.web and every part: Part {
    was = before.condition(part)
    now = after.condition(part)
    if duty.task == :build(part) {
      now.progress
        == min(was.progress + duty.who.pace - before.tangles_under(part).size, part.effort)
    } else {
      now.progress == was.progress
        and now.mess == if duty.task == :clean(part) { 0 } else { was.mess }
    }
  }
}

// The duties that are done have left the workshop just as far on as was foreseen.
pub spec fn is_on_course(friday: Workshop, done: [Duty], now: Workshop) -> Bool {
  now.web == friday.web
    and (every part: Part {
      if friday.is_finished(part) { now.is_finished(part) }
    })
    and (every part: Part {
      if friday.can_build(part) {
        now.condition(part).progress == min(progress_after(friday, done, part), part.effort)
          and now.tangles_under(part) == tangles_after(friday, done, part)
      }
    })
}

// A part that the forecast leaves unfinished really is, and those below it are still finished. So
// whoever was planned to build it can.
pub proof fn work_left_can_be_built(friday: Workshop, done: [Duty], now: Workshop) {
  require is_on_course(friday, done, now)
  claim every part: Part {
    if has_work_left(friday, done, part) { now.can_build(part) }
  }
}

// A week that's on course is still on course after its next duty.
pub proof fn stays_on_course(
  friday: Workshop,
  duties: [Duty],
  at: Size,
  before: Workshop,
  after: Workshop,
) {
  require at < duties.size
  require is_on_course(friday, duties[..at], before) and is_effect_of(duties[at], before, after)
  require if duties[at].task is :build(part) { has_work_left(friday, duties[..at], part) }
  claim is_on_course(friday, duties[..at + 1], after)

  // The progress follows from `is_effect_of`, so only the tangles need an argument. Those under a
  // part that could be built on Friday were finished by then, so this duty isn't building them.
  prove every part: Part {
    if friday.can_build(part) {
      after.tangles_under(part) == tangles_after(friday, duties[..at + 1], part)
    }
  } by {
    tangles_change(duties[at], before, after, part)
  }
}

// Only a cleanup changes the tangles under a part, so long as nobody builds, and so adds mess to,
// a part that it relies on.
proof fn tangles_change(duty: Duty, before: Workshop, after: Workshop, part: Part) {
  require is_effect_of(duty, before, after)
  require if duty.task is :build(built) { not before.web.needs(part).has(built) }
  claim after.tangles_under(part)
    == if duty.task is :clean(cleaned) {
      before.tangles_under(part).filter(tangle => tangle != cleaned)
    } else {
      before.tangles_under(part)
    }

  // Both sides filter the parts that this one needs. The prover has to be told that two filters
  // keep the same items when their tests agree.
  if duty.task is :clean(cleaned) {
    // What's tangled now is what was tangled before and wasn't cleaned.
    filter_same(
      before.web.needs(part),
      used => after.is_tangled(used),
      used => before.is_tangled(used) and used != cleaned,
    )

    // The claim has that as two filters, one after the other.
    filter_twice(
      before.web.needs(part),
      used => before.is_tangled(used),
      tangle => tangle != cleaned,
    )
  } else {
    // No mess has changed under the part.
    filter_same(
      before.web.needs(part),
      used => after.is_tangled(used),
      used => before.is_tangled(used),
    )
  }
}

// Filtering twice is the same as filtering once by both tests.
proof fn filter_twice(parts: [Part], first: fn(Part) -> Bool, second: fn(Part) -> Bool) {
  claim parts.filter(first).filter(second) == parts.filter(part => first(part) and second(part))
}
