// What the player is told about requests and promises.
import ./game { Game }
import ./market { Market }
import ./promises { Wish }
import ./prose { paragraph }

// Returns the status's line about a request, if there is one.
pub fn reminder(game: Game) -> Text {
  request = game.ledger.waiting else return ""
  wanted = subject(game.market, request.wish) + if request.wish is :cure(_) { " fixed" } else { "" }
  paragraph(
    "{request.from.title} wants {wanted} by Friday of week {request.due}. "
      + `Type "deal" to promise it.`
  )
}

fn subject(market: Market, wish: Wish) -> Text {
  match wish {
    :part(part) => part.name
    :cure(fault) => {
      number = market.complaint_number(fault) else panic("a cure is asked for by a letter's writer")
      "complaint {number}"
    }
  }
}
