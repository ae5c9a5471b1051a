// Scripted and random players, for the tests that need whole games.
import random { Rng }
import ./game { Game, payroll, postage }
import ./jobs { Job, Lead }
import ./product { Part }
import ./session { Session }
import ./team { Programmer }

pub type Style =
  | hasty      // Builds, and launches at once.
  | secretive  // Builds and tests until the cash is gone, and never ships.
  | careless   // Ships, and only ever builds and chases complaints.
  | steady     // Ships, and gives each programmer whichever job is due.
  | detective  // The same, and peeks at each fault's part, as if it always guessed right.

// Plays until it's time to launch.
pub fn play(seed: u32, style: Style) -> Game {
  var game = Game.new(seed)
  while game.can_pay_wages() {
    if style == :hasty and game.workshop.is_complete() { break }
    if style is not :hasty | :secretive and game.week % 2 == 0 and game.cash >= payroll + postage {
      game.ship()
    }

    for who in Programmer.all { game.assign([who], job(game, style, who)) }
    game.next_week()
  }

  game
}

fn job(game: Game, style: Style, who: Programmer) -> Job {
  is_built = game.workshop.is_complete()
  open = game.complaints().filter(complaint => complaint.status == :open)
  match style {
    :hasty => :features(none)
    :secretive => if is_built { :tests(none) } else { :features(none) }
    :careless => if is_built { :complaints(none) } else { :features(none) }
    :steady | :detective => {
      rank = match who {
        :priya => 0
        :mina => 1
        :otto => 2
      }

      if who == :mina and not is_built { return :features(none) }
      if who == :otto and hunt(game, style) is some(step) { return step }
      if open.sorted_by(complaint => -complaint.letters.size).get(rank) is some(complaint) {
        if style == :steady { return :complaints(none) }
        return :complaints(Lead { number: complaint.number, hunch: complaint.fault.part })
      }

      if who == :otto and game.week > 5 { return :tests(none) }
      if is_built { :cleanup(none) } else { :features(none) }
    }
  }
}

// Returns the next step toward cornering a vanished fault, if there is one.
fn hunt(game: Game, style: Style) -> Job? {
  complaint = try game.complaints().first_where(complaint => complaint.status == :vanished)
  suspects = complaint.suspects(game.workshop)
  part: Part = if style == :detective {
    complaint.fault.part
  } else {
    suspects[game.week / 2 % suspects.size]
  }

  if game.workshop.logged.has(part) { :cleanup(part) } else { :tests(part) }
}

fn pick(edit rng: Rng, choices: [Text]) -> Text { rng.choice(choices) else panic("no choices") }

fn random_line(edit rng: Rng) -> Text {
  who = pick(edit rng, ["mina", "otto", "priya", "priya", "all"])
  part = Part.all[rng.below(Part.all.size)].name
  number = rng.below(12)
  pick(edit rng, [
    "next",
    "next",
    "next",
    "next",
    "ship",
    "ship",
    "deal",
    "deal",
    "{who} deliver",
    "{who} deliver",
    pick(edit rng, [
      "map",
      "inbox",
      "customers",
      "status",
      "releases",
      "letters",
      "help",
      "",
      "é \u{1b}",
    ]),
    "{who} features",
    "{who} features",
    "{who} complaints",
    "{who} {pick(edit rng, ["tests", "cleanup"])}",
    "{who} {pick(edit rng, ["features", "tests", "cleanup", "naps"])} {part}",
    "{who} complaint {number}",
    "{who} complaint {number} in {part}",
  ])
}

// Plays until the cash is gone. `check` gets the game before each line, the line, the game after
// it, and the reply.
pub fn play_at_random(seed: u32, check: fn(Game, Str, Game, Str)) -> Session {
  var session = Session.new(seed), rng = random.new(seed)
  while session.game.can_pay_wages() {
    before = copy session.game
    line = random_line(edit rng)
    reply = session.respond(line)
    check(before, line, session.game, reply)
  }

  session
}
