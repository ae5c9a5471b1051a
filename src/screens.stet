// The pages that the player can call up at any time.
import unicode
import ./promise_wording
import ./game { Game, payroll, postage }
import ./jobs { Task }
import ./market { Market }
import ./product { Part }
import ./promise_rules
import ./prose { bullet, dollars, heading, paragraph }
import ./release_notes { version_name }
import ./team { Programmer }
import ./workshop { Workshop }

pub fn welcome(game: Game) -> Text {
  var page = heading("SHIP IT BY FRIDAY (game {game.seed})")
  page.add(paragraph("""
    It's 1994. You have six months of cash, a room above a laundry, and a third of Crumb, the
    program that will run every bakery in the land. You wrote that third yourself, in a weekend,
    and it's probably fine. Three programmers will write the rest:
    """))
  for who in Programmer.all { page.add(bullet("{who.title} {team.manner(who)}.")) }
  page.add(
    "\n" + paragraph("""
      A bug shows in its own part or in any that relies on it, so read the letters with the map in
      hand. Ship early, since customers pay, and find what tests can't. In the end a reviewer counts
      your parts, your customers and your bugs.
      """)
  )
  page + help()
}

pub fn help() -> Text {
  """

    WHO is mina, otto, priya or all. They keep a job until you give them another,
    and choose their own targets when you don't. Words can be cut short, like "n".
      WHO features [PART]       build a part; this is where bugs come from
      WHO tests [PART]          catch that part's bugs, and keep new ones out
      WHO cleanup [PART]        clear out its mess and its logging
      WHO complaints [N]        follow a complaint to its cause, adding logging
      WHO complaint N in PART   look where you think that the cause is
      deal                      promise what a baker has asked for
      WHO deliver               take a promised disk to that baker, for one week
      next                      work until next Friday, for {dollars(payroll)} in wages
      ship                      post a release to your customers, for {dollars(postage)}
      launch                    send 1.0 to the reviewer, and end the game
      map, inbox, letters, customers, releases, status
      help, quit

    Every third week, if you have {dollars(promise_rules.least_cash)}, a baker may ask for a part or a fix
    within three weeks. Ignoring them is free. Keep a promise, and you get {dollars(promise_rules.reward)}
    and 3 points. Miss it, or end the game first, and that baker cancels. They
    have to be RUNNING it in time, and logging that hides a bug isn't a fix.
    A disk posted on the due Friday is too late, so ship at least a week before.
    Then hope that they install it, or send one person to deliver it. Giving that
    person a job before "next" calls the trip off. Five stars take 90 points, and
    four take 70.

    """
}

pub fn status(game: Game) -> Text {
  finished = Part.all.count(part => game.workshop.is_finished(part))
  weeks_left = (game.cash / payroll).with_noun("week", "weeks")
  customers = game.market.subscribers().size.with_noun("customer", "customers")
  var page = "\n{dollars(game.cash)} ({weeks_left} of wages) | {finished} of {Part.all.size} parts"
  unsolved = game.complaints().count(complaint => complaint.is_unsolved())
  page.add(" | {customers} | {unsolved} unsolved\n")
  page + promise_wording.reminder(game) + plan(game)
}

pub fn plan(game: Game) -> Text {
  if not game.can_pay_wages() {
    return "The cash is gone. It's the last Friday: type \"launch\".\n"
  }

  var page = ""
  for at, duty in game.plan() {
    lead = if at == 0 { "Next week:" } else { "" }
    page.add("{lead.pad_end(10)} {duty.who.title} {intention(duty.task)}\n")
  }

  if game.workshop.is_complete() { page.add("Crumb is built. Launch it when you dare.\n") }
  page
}

fn intention(task: Task) -> Text {
  match task {
    :build(part) => "builds {part.name}"
    :test(part) => "tests {part.name}"
    :clean(part) => "cleans up {part.name}"
    :investigate(lead) => {
      "chases complaint {lead.number}{if lead.hunch is some(part) { " in {part.name}" } else { "" }}"
    }
    :house_call(:complaint(number)) => "makes a house call for complaint {number}"
    :house_call(:delivery(baker)) => "delivers to {baker.title}"
    :idle => "has NOTHING TO DO"
  }
}

pub fn map(workshop: Workshop) -> Text {
  var rows: List<List<Text>> = [["PART", "BUILT", "CODE", "TESTS", "LOGGING", "RELIES ON"]]
  for part in Part.all {
    condition = workshop.condition(part)
    rows.push([
      part.name,
      progress(workshop, part),
      if workshop.is_started(part) { condition.tidiness().name } else { "" },
      "+".repeat(condition.test_layers()),
      if workshop.logged.has(part) { "on" } else { "" },
      product.names(workshop.web.needs(part)),
    ])
  }

  "\n" + unicode.format_table(rows, [])
}

fn progress(workshop: Workshop, part: Part) -> Text {
  if workshop.is_finished(part) { return "done" }
  if not workshop.can_build(part) { return "blocked" }
  "{workshop.percent_built(part)}%"
}

pub fn customers(market: Market) -> Text {
  if market.customers.is_empty() { return "You have no customers. They come after you ship.\n" }

  var rows: List<List<Text>> = [["CUSTOMER", "RUNS", "MOOD", "HABIT"]]
  for baker, customer in market.customers {
    mood = match customer.mood(baker) {
      :puzzled => if customer.patience == baker.patience { "content" } else { "grumbling" }
      :furious => "FURIOUS"
      :leaving => "gone"
    }

    rows.push([baker.title, version_name(customer.version), mood, baker.habit.description])
  }

  "\n" + unicode.format_table(rows, [])
}
