// Scripted players, for the tests that need whole games.
import ./game { Game, payroll, postage }
import ./planning { Job, Lead }
import ./product { Part }
import ./team { Programmer }

pub type Style =
  | hasty      // Builds, and launches at once.
  | secretive  // Builds and tests until the cash is gone, and never ships.
  | careless   // Ships, and only ever builds and chases complaints.
  | steady     // Ships, and gives each programmer whichever job is due.
  | detective  // The same, and peeks at each fault's part, as if it always guessed right.

// Plays until it's time to launch.
pub fn play(seed: u32, style: Style) -> Game {
  var game = Game.new(seed)
  while game.can_pay_wages() {
    if style == :hasty and game.workshop.is_complete() { break }
    if style is not :hasty | :secretive and game.week % 2 == 0 and game.cash >= payroll + postage {
      game.ship()
    }

    for who in Programmer.all { game.assign([who], job(game, style, who)) }
    game.next_week()
  }

  game
}

fn job(game: Game, style: Style, who: Programmer) -> Job {
  is_built = game.workshop.is_complete()
  open = game.complaints().filter(complaint => complaint.status == :open)
  match style {
    :hasty => :features(none)
    :secretive => if is_built { :tests(none) } else { :features(none) }
    :careless => if is_built { :complaints(none) } else { :features(none) }
    :steady | :detective => {
      rank = match who {
        :priya => 0
        :mina => 1
        :otto => 2
      }

      if who == :mina and not is_built { return :features(none) }
      if who == :otto and hunt(game, style) is some(step) { return step }
      if open.sorted_by(complaint => -complaint.letters.size).get(rank) is some(complaint) {
        if style == :steady { return :complaints(none) }
        return :complaints(Lead { number: complaint.number, hunch: complaint.fault.part })
      }

      if who == :otto and game.week > 5 { return :tests(none) }
      if is_built { :cleanup(none) } else { :features(none) }
    }
  }
}

// Returns the next step toward cornering a vanished fault, if there is one.
fn hunt(game: Game, style: Style) -> Job? {
  complaint = try game.complaints().first_where(complaint => complaint.status == :vanished)
  suspects = complaint.suspects(game.workshop)
  part: Part = if style == :detective {
    complaint.fault.part
  } else {
    suspects[game.week / 2 % suspects.size]
  }

  if game.workshop.logged.has(part) { :cleanup(part) } else { :tests(part) }
}
