// The page that lists the complaints that aren't closed.
import ./bakers
import ./complaints { Complaint }
import ./game { Game }
import ./product
import ./prose { paragraph }
import ./workshop { Workshop }

pub fn page(game: Game) -> Text {
  pending = game.complaints().filter(complaint => complaint.status != :closed)
  if pending.is_empty() { return "There are no complaints waiting. Enjoy it.\n" }
  pending.map(complaint => entry(complaint, game.workshop)).join("")
}

fn entry(complaint: Complaint, workshop: Workshop) -> Text {
  letters = complaint.letters.size.with_noun("letter", "letters")
  summary =
    "\"...{complaint.fault.effect}\": {letters}, about {product.names(complaint.sightings())}."
  paragraph(summary, "{complaint.number}. ".pad_start(4), "    ")
    + paragraph(outlook(complaint, workshop), "    ", "    ")
}

fn outlook(complaint: Complaint, workshop: Workshop) -> Text {
  suspects = product.names(complaint.suspects(workshop), "or")
  match complaint.status {
    :open => "It's in {suspects}."
    :vanished => {
      "It VANISHES under logging, so it's a timing fault, in {suspects}. "
        + "Tests of the right part can corner it, if that has no logging."
    }
    :unshipped => "Fixed, but that helps nobody until you ship."
    :uninstalled(waiting) => {
      "The fix is posted, but {bakers.titles(waiting)} can't be helped by a disk in a drawer. "
        + "Assign it to someone for a house call."
    }
    :closed => "Closed."
  }
}
