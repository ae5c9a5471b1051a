// The report that's printed after each week.
import ./bakers { Baker }
import ./complaints
import ./promise_wording
import ./events { Work }
import ./faults { Fault }
import ./game { Game }
import ./mail
import ./market { News }
import ./product
import ./prose { bullet, heading, sentence }
import ./release_notes { version_name }
import ./workshop { Look }

const pastimes: List<Text> = [
  "set a new record at Minesweeper",
  "rewrote the coffee rota as a state machine",
  "watched the laundry's dryers go round",
  "changed every tab to spaces, and then back",
]

pub fn report(game: Game) -> Text {
  var page = heading("Friday of week {game.week}")
  for at, event in game.news() {
    if event is :worked(who, work) {
      page.add(bullet("{who.title} {account(game, work, game.week + at)}"))
    }
  }

  page.add(gossip(game, game.news()
    .filter_map(event => if event is :heard(news) { news } else { none })))
  for at, letter in game.market.letters {
    if letter.week == game.week { page.add(mail.complaint(game.market, at)) }
  }

  page + promise_wording.report(game)
}

fn gossip(game: Game, heard: [News]) -> Text {
  latest = version_name(game.market.releases.size - 1)
  var page = "", postcards = "", installers = List<Baker>()
  for news in heard {
    match news {
      :joined(baker) => page.add(bullet("New customer: {baker.title} of {baker.shop}."))
      :installed(baker) => installers.push(baker)
      :thanked(baker, fault) => postcards.add(mail.thanks(game.market, baker, fault))
    }
  }

  if not installers.is_empty() {
    page.add(bullet("{bakers.titles(installers)} installed {latest}."))
  }

  page + postcards
}

// `variety` chooses among wordings that mean the same.
fn account(game: Game, work: Work, variety: Int) -> Text {
  match work {
    :built(part, percent, []) => "worked on {part.name} ({percent}%)."
    :built(part, percent, tangles) =>
      "worked on {part.name} ({percent}%), cursing the tangle in {product.names(tangles)}."
    :finished(part) => "finished {part.name}! Crumb can now do {part.output}."
    :tested(part, []) => "wrote tests for {part.name}. They all pass, for what that's worth."
    :tested(part, caught) => "wrote tests for {part.name}, and some failed.{fixes(game, caught)}"
    :cleaned(part, removed) => "cleaned up {part.name}.{fixes(game, removed)}"
    :investigated(fault, looks) => {
      number = complaints.number_of(game.market, fault)
      "took up complaint {number}. {looks.map(look => finding(look, fault)).join(" ")}"
    }
    :called_on(hosts) => "called on {bakers.titles(hosts)} with a disk, and came home floury."
    :not_needed => "found the job already done, and took some of the credit."
    :idled => "had nothing to do, and {pastimes[variety % pastimes.size]}."
  }
}

fn finding(look: Look, fault: Fault) -> Text {
  part = look.part.name
  match look.clue {
    :innocent => "The logs show that {part} is innocent."
    :comes_from(lower) => "The logs in {part} point to {lower.name}."
    :got_lost => "The mess in {part} made the logs unreadable."
    :vanished => "With logging in {part}, it VANISHED. It works perfectly while anyone watches."
    :solved => "There it was, in {part}! FIXED: {sentence(fault.cause)}"
  }
}

fn fixes(game: Game, faults: [Fault]) -> Text {
  faults.map(fault => " FIXED: {sentence(fault.cause)}{explanation(game, fault)}").join("")
}

// The week's letters are printed after its work, so the player has yet to read a new complaint.
fn explanation(game: Game, fault: Fault) -> Text {
  reported = complaints.reported_faults(game.market)
  if not reported.has(fault) { return "" }

  number = complaints.number_among(reported, fault)
  letters = game.market.letters
  already_read = letters[..letters.partition_point(letter => letter.week < game.week)]
  if complaints.is_new(fault, already_read) {
    " That explains the new complaint {number}, below."
  } else {
    " That explains complaint {number}."
  }
}
