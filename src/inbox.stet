// The page that lists the complaints that aren't closed.
import ./bakers
import ./complaints { Complaint }
import ./game { Game }
import ./product
import ./prose { paragraph }
import ./workshop { Workshop }

pub fn page(game: Game) -> Text {
  pending = game.complaints().filter(complaint => complaint.status != :closed)
  if pending.is_empty() { return "There are no complaints waiting. Enjoy it.\n" }

  var page = "\n" + pending.map(complaint => entry(complaint, game.workshop)).join("")
  if pending.any(complaint => complaint.status == :vanished) {
    page.add(
      "\n" + paragraph("""
        A timing fault vanishes whenever someone investigates. Tests can corner it in its own part,
        once cleanup has taken any logging out of there. Or ship with the logging in, and hope.
        """)
    )
  }

  page
}

fn entry(complaint: Complaint, workshop: Workshop) -> Text {
  letters = complaint.letters.size.with_noun("letter", "letters")
  summary =
    "\"...{complaint.fault.effect}\": {letters}, about {product.names(complaint.sightings())}."
  paragraph(summary, "{complaint.number}. ".pad_start(4), "    ")
    + paragraph(outlook(complaint, workshop), "    ", "    ")
}

fn outlook(complaint: Complaint, workshop: Workshop) -> Text {
  suspects = product.names(complaint.suspects(workshop), "or")
  match complaint.status {
    :open => "It's in {suspects}."
    :vanished => "It VANISHED, so it's a timing fault. It's in {suspects}."
    :unshipped => "Fixed, but that helps nobody until you ship."
    :uninstalled(waiting) =>
      "Fixed and posted, but not installed by {bakers.titles(waiting)}. Assign it for a house call."
    :closed => panic("a closed complaint isn't listed")
  }
}
