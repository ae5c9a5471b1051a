// How a week goes: the programmers work, the customers use what they have, and jobs are renewed.
part of game

pub fn Game.next_week(edit self) {
  claim fails == (old @cash < payroll)
  claim if fails { identical(self, old self) }
  claim if succeeds {
    @week == old @week + 1
      and @cash == old @cash - payroll + @market.income() + reward_between(old self, self)
  }

  claim if succeeds { is_settled_fairly(old self, self) }

  // However many customers there are, the cash runs down, so every game ends.
  claim if succeeds { @cash < old @cash }

  // No work, however many faults it fixes, changes what's on a disk that was posted.
  claim @market.releases == old @market.releases

  // Nor does it make any difference to a customer, unless someone takes them a posted disk.
  claim if succeeds and not has_house_call(old @plan()) {
    promise_rules.is_left_as(left_alone(old @market, @week), old @ledger.standing, @week, @market)
  }

  // Customers take their turns in the market's week, and at no other time.
  claim before Market.pass_week(_, _) { market.is_nobody_given_a_turn() }
  claim after Market.pass_week(_, _) returned _ { market.is_nobody_given_a_turn() }

  claim if succeeds { follows_plan(old @plan(), old self, self) }
  claim are_searches_truthful(old self, self)

  if not @can_pay_wages() { fail Refusal.no_cash_for_payroll }
  duties = @plan()
  old_inbox = @complaints()
  @cash -= payroll
  @week += 1

  @work_through(duties)
  spec worked = self
  @trade()
  proof records_add_up(old self, worked, self)
  @ledger.take_request(@week, @cash, @market, @workshop)

  // This comes after the customers' week, since their installs can close a courier's complaint.
  @renew_jobs(duties, old_inbox)
}

// The programmers do their duties, one after another.
fn Game.work_through(edit self, duties: [Duty]) {
  proved require every at, duty in duties {
    if duty.task is :build(part) { forecast.has_work_left(@workshop, duties[..at], part) }
  }

  claim follows_plan(duties, old self, self) and are_searches_truthful(old self, self)
  claim is_recorded(old self, self)
  claim workshop.keeps_history(old @workshop.bugs, @workshop.bugs)
  claim has_house_call(duties) or identical(@market, old @market)

  for at, duty in duties {
    // Each house call adds its own installs to the diary, so the record is built up in parts.
    invariant is_recorded(old self, self)

    // The week goes as the plan foresaw, so each builder finds their part unfinished.
    invariant forecast.is_on_course(old @workshop, duties[..at], @workshop)

    // Each duty so far has its entry in the diary.
    invariant follows_plan(duties[..at], old self, self)

    spec before = self
    proof forecast.work_left_can_be_built(old @workshop, duties[..at], @workshop)
    @work_on(duty)
    proof forecast.stays_on_course(old @workshop, duties, at, before.workshop, @workshop)
    proof records_add_up(old self, before, self)
  }
}

fn Game.work_on(edit self, duty: Duty) {
  proved require if duty.task is :build(part) { @workshop.can_build(part) }
  claim @diary.size > old @diary.size and honors(duty, @diary[@diary.size - 1].event)
  claim forecast.is_effect_of(duty, old @workshop, @workshop)
  claim is_recorded(old self, self)
  claim workshop.keeps_history(old @workshop.bugs, @workshop.bugs)
  claim duty.task is :house_call(_) or identical(@market, old @market)
  claim are_searches_truthful(old self, self)

  work = @carry_out(duty)
  spec worked = self
  @record(:worked(duty.who, work))
  proof records_add_up(old self, worked, self)
}

fn Game.carry_out(edit self, duty: Duty) -> Work {
  proved require if duty.task is :build(part) { @workshop.can_build(part) }
  claim honors(duty, :worked(duty.who, result))
  claim forecast.is_effect_of(duty, old @workshop, @workshop)
  claim agrees_with(@market.letters, :worked(duty.who, result))
  claim is_recorded(old self, self)

  // A house call brings the disk to its hosts, and to nobody else.
  claim if result is :called_on(hosts) { market.are_just_updated(hosts, old @market, @market) }
  claim if duty.task is :house_call(:delivery(baker)) {
    market.are_just_updated([baker], old @market, @market)
  }

  stamp = Stamp { week: @week, who: duty.who }
  match duty.task {
    :build(part) => {
      @workshop.build(stamp, part)
      if @workshop.is_finished(part) { return :finished(part) }
      :built(part, @workshop.percent_built(part), @workshop.tangles_under(part))
    }
    :test(part) => :tested(part, @workshop.write_tests(stamp, part))
    :clean(part) => :cleaned(part, @workshop.clean_up(stamp, part))
    :investigate(lead) => {
      inbox = @complaints()
      complaint = complaints.numbered(inbox, lead.number)
      if not complaint.is_unsolved() { return :not_needed }

      // The evidence is every letter about the fault, and no other.
      prove complaint.letters == complaints.letters_about(@market, complaint.fault)
      evidence = Evidence { fault: complaint.fault, trails: complaint.trails() }
      :investigated(complaint.fault, @workshop.investigate(stamp, evidence, lead.hunch))
    }
    :house_call(purpose) => {
      hosts = @hosts_for(purpose)
      if hosts.is_empty() { return :not_needed }
      @hear(@market.call_on(hosts))
      :called_on(hosts)
    }
    :idle => :idled
  }
}

// Returns the bakers who still need this house call, since an earlier colleague may have made one.
fn Game.hosts_for(self, purpose: Purpose) -> List<Baker> {
  match purpose {
    :complaint(number) => complaints.numbered(@complaints(), number).waiting()
    :delivery(baker) => if @market.runs_latest(baker) { [] } else { [baker] }
  }
}

// The customers use the product for a week, a promise may be settled, and those who are left pay.
fn Game.trade(edit self) {
  claim is_recorded(old self, self)
  claim promise_rules.is_left_as(
    left_alone(old @market, @week),
    old @ledger.standing,
    @week,
    @market,
  )
  claim every at in old @diary.size..@diary.size { @diary[at].event is :heard(_) }

  @hear(@market.pass_week(@week))
  @cash += @ledger.settle(@week, edit @market)
  @cash += @market.income()
}

fn Game.renew_jobs(edit self, duties: [Duty], old_inbox: [Complaint]) {
  inbox = @complaints()
  for duty in duties {
    @jobs[duty.who] = planning.next_job(@jobs[duty.who], duty.task, inbox)
  }

  courier = @delivery.take()?.courier else return
  @jobs[courier] = planning.job_after_delivery(@jobs[courier], duties, old_inbox, inbox)
}
