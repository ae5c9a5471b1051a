// The studio as a whole: its cash, its programmers' jobs, and the passing weeks.
import ./builds { Build }
import ./complaints { Complaint }
import ./events { Entry, Event, Work }
import ./faults { Fault }
import ./forecast
import ./market { Letter, Market, News, Release }
import ./planning { Duty, Job, Lead, Trip }
import ./product { Part, Web }
import ./promises { Ledger, Request }
import ./team { Programmer }
import ./workshop { Evidence, Stamp, Workshop }

// All amounts are in dollars.
pub const payroll = 3000
pub const postage = 400
const starting_cash = 26 * payroll

pub type Game {
  pub readonly seed: u32,
  pub readonly week: Int,  // This many weeks have been worked, and it's Friday afternoon.
  pub readonly cash: Int,
  pub readonly workshop: Workshop,
  pub readonly market: Market,
  pub readonly diary: List<Entry>,
  pub readonly ledger: Ledger,
  jobs: Map<Programmer, Job>,
  trip: Trip? = none,
}
  claim @cash >= 0

  // Symptoms spread through the same web that the map shows.
  claim @market.web == @workshop.web

  // Every fault on a disk is one that was planted, and so has a life story.
  claim every release in @market.releases, fault in release.build.faults {
    any bug in @workshop.bugs { bug.fault == fault }
  }

  // A part that has been shipped stays finished, so an unfixed fault in it is on every later disk.
  claim every release in @market.releases, part in release.build.parts {
    @workshop.is_finished(part)
  }

  // Every known issue is a fault that's really on that disk.
  claim every release in @market.releases, issue in release.known_issues {
    release.build.faults.has(issue.fault)
  }

  // A customer's version changes only by installing the latest posted release, which goes in the
  // diary. Thanks in the diary are for a fault that its writer no longer runs.
  claim every pub method { is_recorded(old self, self) }

  // Each new complaint is from this week, and from the version that its writer runs.
  claim every pub method {
    market.are_current(@market, old @market.letters.size)
      and (every at in old @market.letters.size..@market.letters.size {
        @market.letters[at].week == @week
      })
  }

  // No move forgets a bug or undoes a fix, even by replacing the whole workshop.
  claim every pub method { workshop.keeps_history(old @workshop.bugs, @workshop.bugs) }

  // The code changes only in a week whose wages were in the bank, and no move gains cash.
  claim every pub method {
    if @week == old @week {
      identical(@workshop, old @workshop) and @cash <= old @cash
    } else {
      @week == old @week + 1 and old @cash >= payroll and @cash < old @cash
    }
  }

  // Only working a week can leave too little to pay for the next.
  claim every pub method {
    if @week == old @week and old @cash >= payroll { @cash >= payroll }
  }

  // The customers get their week just when the studio does, house calls or not, and no extra turn.
  claim every pub method { Market.pass_week.calls.size == @week - old @week }
  claim every pub method { @week != old @week or market.is_nobody_given_a_turn() }

  // A new game's ledger is in order, and it stays so from Friday to Friday.
  claim every pub method {
    if promises.is_in_order(old @ledger, old @week) { promises.is_in_order(@ledger, @week) }
  }

  // Each promise ends just once.
  claim every pub method {
    if promises.is_in_order(old @ledger, old @week) { promises.keeps_account(old @ledger, @ledger) }
  }

  // Any part that a baker asks for can be finished by the Friday before it's due.
  claim every pub method {
    if @ledger.waiting is some(request)
        and request != old @ledger.waiting
        and request.wish is :part(part) {
      forecast.is_within_reach(@workshop, part, request.due - 1 - @week)
    }
  }

  // A promise is kept only if its baker runs what they asked for by the due Friday.
  claim every pub method {
    if promises.is_in_order(old @ledger, old @week)
        and promises.was_just_kept(old @ledger, @ledger) {
      old @ledger.standing is some(promise)
        and @week <= promise.due
        and promises.is_satisfied(@market, promise)
    }
  }

// The known issues are just the faults on the disk that anyone has written about.
spec fn owns_up(release: Release, letters: [Letter]) -> Bool {
  every fault: Fault {
    (any issue in release.known_issues { issue.fault == fault })
      == (release.build.faults.has(fault)
        and (any letter in letters { letter.symptom.fault == fault }))
  }
}

// What the customers would make of a week if the studio were shut.
spec fn left_alone(before: Market, week: Int) -> Market {
  var after = copy before
  _ = after.pass_week(week)
  after
}

// The week has settled the promise just if its baker is satisfied or gone, and one who isn't
// satisfied by the due week is gone.
spec fn is_settled_fairly(before: Game, after: Game) -> Bool {
  promise = before.ledger.standing else return after.ledger.standing is none
  is_kept = promises.is_satisfied(after.market, promise)
  is_gone = not after.market.has_subscriber(promise.from)
  promises.was_just_kept(before.ledger, after.ledger) == is_kept
    and (after.ledger.standing is none) == (is_kept or is_gone)
    and (after.week < promise.due or is_kept or is_gone)
}

spec fn reward_between(before: Game, after: Game) -> Int {
  if promises.was_just_kept(before.ledger, after.ledger) { 1500 } else { 0 }
}

// What was added to the diary accounts for what became of the customers.
spec fn is_recorded(before: Game, after: Game) -> Bool {
  if not before.diary.is_prefix_of(after.diary) { return false }
  heard = heard_in(after.diary[before.diary.size..])
  market.explains_versions(heard, before.market, after.market)
    and market.are_thanks_earned(heard, before.market, after.market)
}

proof fn records_add_up(first: Game, second: Game, third: Game) {
  require is_recorded(first, second) and is_recorded(second, third)
  require first.market.releases == second.market.releases
  require second.market.releases == third.market.releases
  require first.market.letters == second.market.letters
  claim is_recorded(first, third)

  prove third.diary[first.diary.size..]
    == second.diary[first.diary.size..] + third.diary[second.diary.size..]
  prove heard_in(third.diary[first.diary.size..])
    == heard_in(second.diary[first.diary.size..]) + heard_in(third.diary[second.diary.size..])
}

spec fn heard_in(entries: [Entry]) -> [News] {
  entries.filter_map(entry => if entry.event is :heard(news) { news } else { none })
}

// Each look in an investigation agrees with all the letters about that fault, and not just with the
// first. A timing fault vanishes on any of their trails, and a fault is found only in its own part.
spec fn agrees_with(letters: [Letter], event: Event) -> Bool {
  :worked(_, :investigated(fault, looks)) = event else return true
  every look in looks {
    is_on_a_trail = any letter in letters {
      letter.symptom.fault == fault and letter.symptom.trail.has(look.part)
    }

    (look.clue == :innocent) == (not is_on_a_trail)
      and (look.clue == :vanished) == (is_on_a_trail and fault.kind == :timing)
      and (look.clue != :solved or look.part == fault.part)
  }
}

// The event is this programmer's week, and if they were to build a part, then they did.
spec fn honors(duty: Duty, event: Event) -> Bool {
  :worked(who, work) = event else return false
  :build(planned) = duty.task else return who == duty.who
  who == duty.who and work is :built(part, _, _) | :finished(part) and part == planned
}

// A move that's refused changes nothing.
pub type Refusal =
  | already_finished(Part)
  | blocked(Part, List<Part>)
  | not_started(Part)
  | no_such_complaint
  | fix_not_shipped
  | complaint_closed
  | no_cash_for_payroll
  | no_cash_for_postage
  | postage_takes_wages
  | already_shipped
  | unfinished
  | no_request
  | nothing_to_deliver
  | too_many_couriers

pub fn Game.new(seed: u32) -> Game {
  claim result.week == 0 and result.cash == 26 * payroll
  claim promises.is_in_order(result.ledger, 0)

  web = Web.new(seed)
  Game {
    seed,
    week: 0,
    cash: starting_cash,
    workshop: Workshop.new(web, seed),
    market: Market.new(web, seed),
    diary: [],
    ledger: Ledger.new(),
    jobs: Map.of(Programmer.all, who => (who, Job.features(none))),
  }
}

pub fn Game.complaints(self) -> List<Complaint> { complaints.all(@market, @workshop) }

pub fn Game.plan(self) -> List<Duty> { planning.plan(@jobs, @workshop, @complaints(), @trip) }

pub fn Game.can_pay_wages(self) -> Bool { @cash >= payroll }

pub fn Game.assign(edit self, team: [Programmer], job: Job) {
  claim if fails { identical(self, old self) }

  if @objection(job) is some(refusal) { fail refusal }
  for who in team { @jobs[who] = job }
  if @trip is some(trip) and team.has(trip.courier) { @trip = none }
}

fn Game.objection(self, job: Job) -> Refusal? {
  match job {
    :features(some(part)) if @workshop.is_finished(part) => :already_finished(part)
    :features(some(part)) if not @workshop.can_build(part) =>
      :blocked(part, @workshop.blockers(part))
    :tests(some(part)) | :cleanup(some(part)) if not @workshop.is_started(part) =>
      :not_started(part)
    :complaints(some(lead)) => @objection_to(lead)
    :features(_) | :tests(_) | :cleanup(_) | :complaints(none) => none
  }
}

fn Game.objection_to(self, lead: Lead) -> Refusal? {
  inbox = @complaints()
  if not 1 <= lead.number <= inbox.size { return :no_such_complaint }
  status = inbox[lead.number - 1].status
  if status == :unshipped { return :fix_not_shipped }
  if status == :closed { return :complaint_closed }
  if lead.hunch is some(part) and not @workshop.is_started(part) { return :not_started(part) }
  none
}

// Promises what the waiting request asks for.
pub fn Game.deal(edit self) {
  claim fails == (old @ledger.waiting is none)
  claim if fails { identical(self, old self) } else { @ledger.standing == old @ledger.waiting }

  if @ledger.waiting is none { fail Refusal.no_request }
  @ledger.accept()
}

// Books next week's house call on the baker who has a promise.
pub fn Game.send_courier(edit self, team: [Programmer]) {
  claim if fails { identical(self, old self) }

  promise = @ledger.standing else fail Refusal.nothing_to_deliver
  if promise.wish.readiness(@market, @workshop) != :in_the_post { fail Refusal.nothing_to_deliver }
  [courier] = team else fail Refusal.too_many_couriers
  if @trip is some(trip) and trip.courier != courier { fail Refusal.too_many_couriers }
  @trip = Trip { courier, host: promise.from }
}

// Posts a disk to every customer. Nobody has it yet when this returns.
pub fn Game.ship(edit self) {
  claim if fails { identical(self, old self) }
  claim succeeds
    == ((postage <= old @cash < payroll or old @cash >= payroll + postage)
      and (old @market.releases).last()?.week != old @week)
  claim if succeeds {
    @market.releases.last() is some(release)
      and @market.releases == old @market.releases + [release]
      and release.week == @week
      and workshop.is_copy_of(@workshop, release.build)
      and @cash == old @cash - postage
  }

  claim if succeeds {
    @market.releases.last() is some(release) and owns_up(release, @market.letters)
  }

  claim identical(@market.customers, old @market.customers)
  claim identical(@workshop, old @workshop)
  claim @cash <= old @cash

  if @market.releases.last()?.week == @week { fail Refusal.already_shipped }
  if @cash < postage { fail Refusal.no_cash_for_postage }
  if @can_pay_wages() and @cash - postage < payroll { fail Refusal.postage_takes_wages }
  @cash -= postage
  @market.post(@todays_release())
}

fn Game.todays_release(self) -> Release {
  claim result.week == @week and workshop.is_copy_of(@workshop, result.build)
  claim owns_up(result, @market.letters)

  build = @workshop.snapshot()
  inbox = @complaints()

  // A complaint's part was on an earlier disk, so its fault is on this one unless it's been fixed.
  prove every letter in @market.letters { @workshop.is_finished(letter.symptom.fault.part) }
  prove every complaint in inbox { @market.complaints().has(complaint.fault) }
  prove every complaint in inbox { build.parts.has(complaint.fault.part) }
  prove every complaint in inbox { complaint.is_unsolved() == build.faults.has(complaint.fault) }
  prove every letter in @market.letters {
    any complaint in inbox { complaint.fault == letter.symptom.fault }
  }

  Release {
    week: @week,
    build,
    complaints: @market.complaints(),
    known_issues: complaints.known_issues(inbox, @workshop),
  }
}

// Returns version 1.0. It has to be finished, unless there's no cash left to finish it with.
pub fn Game.launch(self) -> Build {
  claim succeeds == (@cash < payroll or (every part: Part { @workshop.is_finished(part) }))
  claim if succeeds { workshop.is_copy_of(@workshop, result) }
  claim if succeeds and @cash >= payroll {
    every part: Part { result.parts.has(part) }
  }

  if @can_pay_wages() and not @workshop.is_complete() { fail Refusal.unfinished }
  @workshop.snapshot()
}

// A promise that stands when the game ends is broken.
pub fn Game.wind_up(edit self) {
  claim if old @ledger.standing is some(promise) {
    @ledger.standing is none
      and not promises.was_just_kept(old @ledger, @ledger)
      and not @market.has_subscriber(promise.from)
  } else {
    identical(self, old self)
  }

  @ledger.abandon(@week, edit @market)
}

pub fn Game.next_week(edit self) {
  claim fails == (old @cash < payroll)
  claim if fails { identical(self, old self) }
  claim if succeeds {
    @week == old @week + 1
      and @cash == old @cash - payroll + @market.income() + reward_between(old self, self)
  }

  claim if succeeds { is_settled_fairly(old self, self) }

  // However many customers there are, the cash runs down, so every game ends.
  claim if succeeds { @cash < old @cash }

  // No work, however many faults it fixes, changes what's on a disk that was posted.
  claim @market.releases == old @market.releases

  // Nor does it make any difference to a customer, unless someone takes them a posted disk.
  claim if succeeds and (every duty in old @plan() { duty.task is not :visit(_) | :deliver(_) }) {
    promises.is_left_as(left_alone(old @market, @week), old @ledger.standing, @week, @market)
  }

  // Customers take their turns in the market's week, and at no other time.
  claim before Market.pass_week(_, _) { market.is_nobody_given_a_turn() }
  claim after Market.pass_week(_, _) returned _ { market.is_nobody_given_a_turn() }

  // Whoever the plan shows building a part does build it.
  claim if succeeds {
    every duty in old @plan() {
      any at in old @diary.size..@diary.size { honors(duty, @diary[at].event) }
    }
  }

  // A timing fault vanishes whenever someone looks along the trail of any letter about it.
  claim every at in old @diary.size..@diary.size {
    agrees_with(old @market.letters, @diary[at].event)
  }

  if not @can_pay_wages() { fail Refusal.no_cash_for_payroll }
  duties = @plan()
  old_inbox = @complaints()
  @cash -= payroll
  @week += 1

  for at, duty in duties {
    // Each house call adds its own installs to the diary, so the week's record is built up in
    // parts.
    invariant is_recorded(old self, self)

    // The week goes as the plan foresaw, so each builder finds their part unfinished.
    invariant forecast.is_on_course(old @workshop, duties[..at], @workshop)
    invariant every done in duties[..at] {
      any entry in old @diary.size..@diary.size { honors(done, @diary[entry].event) }
    }

    spec before = self
    proof forecast.can_start(old @workshop, duties[..at], @workshop)
    @work_on(duty)
    proof forecast.stays_on_course(old @workshop, duties, at, before.workshop, @workshop)
    proof records_add_up(old self, before, self)
  }

  prove identical(@ledger, old @ledger)
  prove if every duty in duties { duty.task is not :visit(_) | :deliver(_) } {
    identical(@market, old @market)
  }

  @trade()
  @ledger.take_request(@week, @cash, @market, @workshop)

  // This comes after the customers' week, since their installs can close a courier's complaint.
  @renew_jobs(duties, old_inbox)
}

fn Game.renew_jobs(edit self, duties: [Duty], old_inbox: [Complaint]) {
  inbox = @complaints()
  for duty in duties {
    @jobs[duty.who] = planning.next_job(@jobs[duty.who], duty.task, inbox)
  }

  trip = @trip.take() else return
  @jobs[trip.courier] = planning.job_after_trip(@jobs[trip.courier], duties, old_inbox, inbox)
}

fn Game.work_on(edit self, duty: Duty) {
  proved require if duty.task is :build(part) { @workshop.can_build(part) }
  claim @diary.size > old @diary.size and honors(duty, @diary[@diary.size - 1].event)
  claim forecast.is_effect_of(duty, old @workshop, @workshop)
  claim is_recorded(old self, self)
  claim workshop.keeps_history(old @workshop.bugs, @workshop.bugs)
  claim duty.task is :visit(_) | :deliver(_) or identical(@market, old @market)
  claim every at in old @diary.size..@diary.size { agrees_with(@market.letters, @diary[at].event) }

  work = @carry_out(duty)
  spec worked = self
  @record(:worked(duty.who, work))
  proof records_add_up(old self, worked, self)
}

// The customers use the product for a week, a promise may be settled, and those who are left pay.
fn Game.trade(edit self) {
  claim is_recorded(old self, self)
  claim promises.is_left_as(left_alone(old @market, @week), old @ledger.standing, @week, @market)
  claim every at in old @diary.size..@diary.size { @diary[at].event is :heard(_) }

  @hear(@market.pass_week(@week))
  @cash += @ledger.settle(@week, edit @market)
  @cash += @market.income()
}

fn Game.carry_out(edit self, duty: Duty) -> Work {
  proved require if duty.task is :build(part) { @workshop.can_build(part) }
  claim honors(duty, :worked(duty.who, result))
  claim forecast.is_effect_of(duty, old @workshop, @workshop)
  claim agrees_with(@market.letters, :worked(duty.who, result))
  claim is_recorded(old self, self)

  // A house call brings the disk to its hosts, and to nobody else.
  claim if result is :visited(hosts) { market.are_just_updated(hosts, old @market, @market) }
  claim if duty.task is :deliver(baker) { market.are_just_updated([baker], old @market, @market) }

  stamp = Stamp { week: @week, who: duty.who }
  match duty.task {
    :build(part) => {
      @workshop.build(stamp, part)
      if @workshop.is_finished(part) { return :finished(part) }
      :built(part, @workshop.percent_built(part), @workshop.tangles_under(part))
    }
    :test(part) => :tested(part, @workshop.write_tests(stamp, part))
    :clean(part) => :cleaned(part, @workshop.clean_up(stamp, part))
    :investigate(lead) => {
      fault = @complaints()[lead.number - 1].fault
      if @workshop.bug(fault).fix is not none { return :not_needed }
      evidence = Evidence { fault, trails: @market.trails(fault) }
      :investigated(fault, @workshop.investigate(stamp, evidence, lead.hunch))
    }
    :visit(number) => {
      :uninstalled(bakers) = @complaints()[number - 1].status else return :not_needed
      @hear(@market.visit(bakers))
      :visited(bakers)
    }
    :deliver(baker) => {
      if @market.customers[baker].version == @market.releases.size - 1 { return :not_needed }
      @hear(@market.visit([baker]))
      :visited([baker])
    }
    :idle => :idled
  }
}

fn Game.record(edit self, take event: Event) { @diary.push(Entry { week: @week, event }) }

fn Game.hear(edit self, heard: [News]) {
  claim (old @diary).is_prefix_of(@diary) and heard_in(@diary[old @diary.size..]) == heard

  @diary += heard.map(news => Entry { week: @week, event: :heard(news) })
}

// Returns the events of the week that has just been worked.
pub fn Game.news(self) -> List<Event> {
  @diary.filter(entry => entry.week == @week).map(entry => entry.event)
}
