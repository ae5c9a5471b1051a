// What the player is told about requests and promises.
import ./complaints
import ./game { Game }
import ./mail
import ./market { Market }
import ./promise_rules { Readiness, Request, Wish }
import ./prose { bullet, heading, paragraph }

// Returns the status's line about a request or a promise, if there is one.
pub fn reminder(game: Game) -> Text {
  if game.ledger.waiting is some(request) { return offer(game.market, request) }
  promise = game.ledger.standing else return ""
  progress = describe(promise.wish.readiness(game.market, game.workshop))
  paragraph(
    "Promised to {promise.from.title} by week {promise.due}: "
      + "{subject(game.market, promise.wish)} ({progress})."
  )
}

table describe(readiness: Readiness) -> Str {
  :not_ready     => "not ready"
  :ready_to_ship => "ready to ship"
  :in_the_post   => "in the post"
}

fn offer(market: Market, request: Request) -> Text {
  wanted = subject(market, request.wish) + if request.wish is :cure(_) { " fixed" } else { "" }
  paragraph(
    "{request.from.title} wants {wanted} by Friday of week {request.due}. "
      + `Type "deal" to promise it.`
  )
}

// Returns the end of the week's report, if that week settled a promise.
pub fn report(game: Game) -> Text {
  settlement = game.ledger.settled.last_where(each => each.week == game.week) else return ""
  baker = settlement.promise.from
  deed = if settlement.outcome == :kept { "KEPT" } else { "BROKE" }
  note = match settlement.outcome {
    :kept => mail.payment(baker)
    :missed => mail.farewell(baker)
    :deserted => ""
  }

  "\n" + bullet("You {deed} your promise to {baker.title}.") + note
}

// Returns the part of the final review that lists the promises, if there were any.
pub fn page(game: Game) -> Text {
  if game.ledger.settled.is_empty() { return "" }

  var list = heading("Your promises")
  for settlement in game.ledger.settled {
    promise = settlement.promise
    terms = "{subject(game.market, promise.wish)} by week {promise.due}"
    list.add(bullet("{promise.from.title}, {terms}: {settlement.outcome.word}."))
  }

  list
}

fn subject(market: Market, wish: Wish) -> Text {
  match wish {
    :part(part) => part.name
    :cure(fault) => "complaint {complaints.number_of(market, fault)}"
  }
}
