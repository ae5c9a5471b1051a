// The report that's printed after each week.
import ./events { Work }
import ./faults { Fault }
import ./game { Game }
import ./product
import ./prose { bullet, heading }

const pastimes: List<Text> = [
  "set a new record at Minesweeper",
  "rewrote the coffee rota as a state machine",
  "watched the laundry's dryers go round",
  "changed every tab to spaces, and then back",
]

pub fn report(game: Game) -> Text {
  var page = heading("Friday of week {game.week}")
  for at, event in game.news() {
    match event {
      :worked(who, work) => page.add(bullet("{who.title} {account(game, work, game.week + at)}"))
    }
  }

  page
}

// `variety` chooses among wordings that mean the same.
fn account(game: Game, work: Work, variety: Int) -> Text {
  match work {
    :built(part, percent) => {
      tangles = game.workshop.tangles_under(part)
      drag = if tangles.is_empty() {
        ""
      } else {
        ", cursing the tangle in {product.names(tangles)}"
      }

      "worked on {part.name} ({percent}%){drag}."
    }
    :finished(part) => "finished {part.name}! Crumb can now do {part.output}."
    :tested(part, []) => "wrote tests for {part.name}. They all pass, for what that's worth."
    :tested(part, caught) => "wrote tests for {part.name}, and some failed.{fixes(caught)}"
    :cleaned(part, removed) => "cleaned up {part.name}.{fixes(removed)}"
    :not_needed => "found the job already done, and took some of the credit."
    :idled => "had nothing to do, and {pastimes[variety % pastimes.size]}."
  }
}

fn fixes(faults: [Fault]) -> Text { faults.map(fault => " FIXED: {fault.cause}.").join("") }
