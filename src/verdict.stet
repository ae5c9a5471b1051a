// The magazine's review of the product, which is the player's score.
import unicode
import ./builds { Build }
import ./game { Game, payroll }
import ./product { Part }
import ./prose { heading, paragraph }
import ./workshop

// What the reviewer was sent, and its name.
pub data ReviewCopy { build: Build, version: Text }

table Item   | label: Str                                    | points: Int {
  part       | "Parts added to the prototype"                | 5
  customer   | "Customers who stayed"                        | 5
  promise    | "Promises kept"                               | 3
  cash       | "Weeks of wages left to spend on advertising" | 1
  bug        | "Bugs that the reviewer ran into"             | -4
  masked_bug | "Bugs lurking behind logging"                 | -2
  logging    | "Parts slowed down by logging"                | -1
}

fn count(item: Item, game: Game, build: Build) -> Int {
  masked = build.faults.count(fault => build.hides(fault))
  match item {
    :part => build.parts.size - workshop.prototype.size
    :customer => game.market.subscribers().size
    :promise => game.ledger.kept_count()
    :cash => if is_complete(build) { game.cash / payroll } else { 0 }
    :bug => build.faults.size - masked
    :masked_bug => masked
    :logging => build.logged.size
  }
}

fn is_complete(build: Build) -> Bool { build.parts.size == Part.all.size }

pub fn score(game: Game, build: Build) -> Int {
  Item.all.sum(item => item.points * count(item, game, build))
}

pub table stars(score: Int, is_complete: Bool) -> Int {
  90.. | true => 5
  70.. | true => 4
  40.. | true => 3
  15.. | _    => 2
  _    | _    => 1
}

table quote(stars: Int) -> Str {
  5    => "\"We tried for a week to break it, and then we baked a cake.\" Every bakery in the land orders a copy, and you buy the laundry."
  4    => "\"Light, well risen, and only a little burnt underneath.\" The bank lends you enough for Crumb 2."
  3    => "\"It does most of what it says, and several things that it doesn't.\" The studio survives, mainly by selling support."
  2    => "\"Half baked.\" A larger firm buys you for the chairs."
  else => "\"The disk makes a serviceable coaster.\" The laundry expands upstairs."
}

pub fn page(game: Game, sent: ReviewCopy) -> Text {
  build = sent.build
  var rows = List<List<Text>>()
  for item in Item.all {
    amount = count(item, game, build)
    rows.push(["  {item.label}", "{amount}", "x {item.points}", "{amount * item.points}"])
  }

  total = score(game, build)
  rows.push(["  SCORE", "", "", "{total}"])
  rating = stars(total, is_complete(build))
  caveat = if is_complete(build) { "" } else { " (an unfinished product gets two at most)" }
  heading("Byte & Batter reviews Crumb {sent.version}")
    + unicode.format_table(rows, [:left, :right, :right, :right])
    + "\n  [{"*".repeat(rating).pad_end(5)}] {rating.with_noun("star", "stars")} out of 5{caveat}\n"
    + paragraph(quote(rating), "  ", "  ")
}
