// A model of requests, promises and deliveries, which goes by what random games print.
import ./game { Game }
import ./jobs { Job }
import ./notebook { Ending, Notebook }
import ./players
import ./reading { unwrapped }
import ./screens
import ./team { Programmer }

data Model {
  notes: Notebook = Notebook {},
  requests: List<Request> = [],
  is_waiting: Bool = false,  // These two are about the last request.
  is_promised: Bool = false,
  courier: Programmer? = none,
  review: List<Text> = [],
  seen: Set<Text> = Set(),  // The kinds of thing that have happened.
}

fn Model.latest(self) -> Request { @requests.last() else panic("there has been no request") }

fn Model.subject(self) -> Text {
  match @latest().wish {
    :part(part) => part.name
    :cure(fault) => "complaint {@notes.letters_about(fault)[0].number}"
  }
}

fn Model.is_on_disk(self, version: Int) -> Bool {
  match @latest().wish {
    :part(part) => @notes.disks[version - 1].parts.has(part)
    :cure(fault) => not @notes.disks[version - 1].faults.has(fault)
  }
}

fn Model.is_posted(self) -> Bool { @is_promised and @is_on_disk(@notes.disks.size) }

// Returns what the status has between its first line and the plan.
fn Model.reminder(self) -> Text {
  if not @is_waiting and not @is_promised { return "" }
  Request { from, wish, due } = @latest()
  if @is_waiting {
    wanted = if wish is :part(_) { @subject() } else { "{@subject()} fixed" }
    return "{from.title} wants {wanted} by Friday of week {due}. Type \"deal\" to promise it. "
  }

  is_done = match wish {
    :part(part) => @notes.finished.has(part)
    :cure(fault) => @notes.fix_of(fault) is not none
  }

  stage = if @is_posted() { "in the post" } else if is_done { "ready to ship" } else { "not ready" }
  "Promised to {from.title} by week {due}: {@subject()} ({stage}). "
}

fn Model.follow(edit self, line: Str, game: Game, reply: Str) {
  @notes.read(line, game, reply)
  words = line.words().list()
  who = Programmer.from_name(words.first() else "")
  match words {
    ["next"] => {
      @check_settling(reply)
      @check_delivery(reply)
      @ask(game)
    }
    ["deal"] => {
      expect (reply == "Nobody is waiting for an answer.\n") == (not @is_waiting)
      if @is_waiting { @is_promised = true }
      @is_waiting = false
    }
    [_, "deliver"] if not @is_posted() => expect reply == "There's nothing to deliver yet.\n"
    [_, "deliver"] if who is none or (@courier is not none and @courier != who) =>
      expect reply == "One person can carry a disk.\n"
    [_, "deliver"] => @courier = who
    [_, _, ..] if reply.starts_with("Next week:") and (who is none or who == @courier) =>
      @courier = none
    else => {}
  }

  status = unwrapped(screens.status(game))
  plan = if game.cash >= 3000 { "Next week:" } else { "The cash is gone." }
  expect status.contains(" unsolved {@reminder()}{plan}")
  expect status.count(" delivers to ") == if @courier is none { 0 } else { 1 }
  if @courier is some(courier) {
    expect status.contains("{courier.title} delivers to {@latest().from.title}")
  }
}

fn Model.check_delivery(edit self, report: Str) {
  courier = @courier.take() else return
  host = @latest().from
  expect @notes.runs[host] == @notes.disks.size
  expect report.contains("{courier.title} called on {host.title} with a disk")
    or report.contains("{courier.title} found the job already done")
  @seen.add("delivered")
}

fn Model.check_settling(edit self, report: Str) {
  week = @notes.week
  outcome = @outcome() else {
    expect not report.contains("your promise") and not report.contains("A note")
    return
  }

  baker = @latest().from
  expect @notes.endings.filter(ending => ending.week == week)
    == [Ending { week, baker, is_kept: outcome == "kept" }]
  expect report.contains("A note from {baker.title}") == (outcome != "cancelled")
  @seen.add(outcome)
  @end(outcome == "kept")
}

fn Model.outcome(self) -> Text? {
  if not @is_promised { return none }
  baker = @latest().from
  if @notes.letters.any(letter => letter.from == baker and letter.cancels) { return "cancelled" }
  if @is_on_disk(@notes.runs[baker]) { return "kept" }
  if @notes.week == @latest().due { "late" } else { none }
}

fn Model.end(edit self, is_kept: Bool) {
  Request { from, due, .. } = @latest()
  word = if is_kept { "kept" } else { "broken" }
  @review.push("* {from.title}, {@subject()} by week {due}: {word}. ")
  @is_promised = false
}

fn Model.ask(edit self, game: Game) {
  @is_waiting = false
  if @notes.week % 3 != 0 or game.cash < 9000 { return }

  choices = [@part_wanted(game), @cure_wanted()].filter_map(choice => choice)
  request = if @notes.week % 6 == 0 { choices.last() } else { choices.first() }
  @requests.push(request else return)
  @is_waiting = true
}

fn Model.part_wanted(edit self, game: Game) -> Request? {
  var wanted: Part? = none, least = 100
  for part, cell in reading.map_column(screens.map(game.workshop), "BUILT") {
    percent = cell.cut('%').0.to_int() else continue
    if percent > least { continue }
    if some_play_finishes(game, part, 2) {
      (wanted, least) = (part, percent)
    } else {
      @seen.add("passed over")
    }
  }

  var asker: Baker? = none, fewest = 100
  for row in screens.customers(game.market).lines() {
    baker = @notes.subscribers().first_where(baker => row.starts_with(baker.title)) else continue
    count = @requests.count(request => request.from == baker)
    if count < fewest { (asker, fewest) = (baker, count) }
  }

  Request { from: try asker, wish: :part(try wanted), due: @notes.week + 3 }
}

// Plays out every way to share these weeks between building the part and cleaning up those that it
// relies on.
fn some_play_finishes(game: Game, part: Part, weeks: Int) -> Bool {
  if game.workshop.is_finished(part) { return true }
  if weeks == 0 { return false }

  jobs = [Job.features(part)][..] + game.workshop.web.needs(part).map(used => Job.cleanup(used))
  jobs.any(minas => jobs.any(ottos => jobs.any(priyas => {
    var trial = copy game
    trial.assign([:mina], minas)
    trial.assign([:otto], ottos)
    trial.assign([:priya], priyas)
    trial.next_week()
    some_play_finishes(trial, part, weeks - 1)
  })))
}

fn Model.cure_wanted(self) -> Request? {
  for letter in reverse @notes.letters {
    if @notes.subscribers().has(letter.from) and @notes.fix_of(letter.fault) is none {
      return Request { from: letter.from, wish: :cure(letter.fault), due: @notes.week + 3 }
    }
  }

  none
}

fn check_game(seed: u32) -> Model {
  var model = Model {}
  var session = players.play_at_random(seed, (before, line, after, reply) => {
    if line == "next" { expect after.cash < before.cash }
    model.follow(line, after, reply)
  })

  if model.is_promised { model.end(false) }
  review = unwrapped(session.respond("launch"))
  expect review.contains("Your promises") == (not model.review.is_empty())
  expect review.contains("{model.review.join("")}== Byte & Batter")
  expect review.count(" by week ") == model.review.size
  model
}

test "requests, promises and deliveries go as the model says" (seed: u32) {
  set_time_limit(120s)
  _ = check_game(seed)
}

test "the random games reach a hopeless part, a delivery, and every way that a week can end a promise" {
  set_time_limit(120s)
  var seen = Set<Text>()
  for seed in 0..40 { seen.add_all(check_game(u32(seed)).seen) }
  expect seen == Set.of(["passed over", "kept", "late", "cancelled", "delivered"])
}
