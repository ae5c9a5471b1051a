// The conversation with the player: a line comes in, and whole lines go out.
import ./biography
import ./commands { Command }
import ./promise_wording
import ./game { Game }
import ./inbox
import ./mail
import ./news
import ./refusals
import ./release_notes
import ./screens
import ./verdict { ReviewCopy }

pub type Session { pub readonly game: Game, pub readonly is_over: Bool = false }

pub fn Session.new(seed: u32) -> Session { Session { game: Game.new(seed) } }

pub fn Session.opening(self) -> Text {
  screens.welcome(@game) + screens.map(@game.workshop) + screens.status(@game)
}

pub fn Session.respond(edit self, line: Str) -> Text {
  // A line changes nothing unless it's understood and accepted.
  claim Session.obey returned _ or identical(self, old self)

  if line.is_blank() { return "" }
  command = commands.parse(line) catch mistake { return refusals.advice(mistake) }
  @obey(command) catch reason { refusals.explanation(reason) }
}

fn Session.obey(edit self, command: Command) -> Text {
  claim if fails { identical(self, old self) }

  // Looking at a page is free, and so is ending the game unless a promise stands.
  claim command is :assign(_, _) | :deliver(_) | :plain(:next | :ship | :deal)
    or (command is :plain(:launch | :quit) and old @game.ledger.standing is not none)
    or identical(@game, old @game)

  // No promise outlasts the game.
  claim if succeeds and command is :plain(:launch | :quit) { @game.ledger.standing is none }

  // The game ends just when the player launches or quits.
  claim if succeeds {
    @is_over == (old @is_over or command is :plain(:launch | :quit))
  }

  match command {
    :assign(team, job) => {
      @game.assign(team, job)
      screens.plan(@game)
    }
    :deliver(team) => {
      @game.book_delivery(team)
      screens.plan(@game)
    }
    :plain(:next) => {
      @game.next_week()
      news.report(@game) + screens.status(@game)
    }
    :plain(:ship) => {
      @game.ship()
      release_notes.latest(@game.market.releases) + screens.status(@game)
    }
    :plain(:deal) => {
      @game.deal()
      screens.status(@game)
    }
    :plain(:launch) => {
      build = @game.launch()
      @end()
      @review(ReviewCopy { build, version: "1.0" })
    }
    :plain(:status) => screens.status(@game)
    :plain(:map) => screens.map(@game.workshop)
    :plain(:inbox) => inbox.page(@game)
    :plain(:letters) => mail.archive(@game.market)
    :plain(:customers) => screens.customers(@game.market)
    :plain(:releases) => release_notes.history(@game.market.releases)
    :plain(:help) => screens.help()
    :plain(:quit) => @quit()
  }
}

// With no 1.0, the reviewer makes do with the last release that was posted.
pub fn Session.quit(edit self) -> Text {
  @end()
  releases = @game.market.releases
  last = releases.last()
    else return biography.page(@game, none) + "\nYou hand in the keys. Crumb is never released.\n"

  @review(ReviewCopy { build: last.build, version: release_notes.version_name(releases.size - 1) })
}

fn Session.end(edit self) {
  @game.wind_up()
  @is_over = true
}

fn Session.review(self, sent: ReviewCopy) -> Text {
  biography.page(@game, sent) + promise_wording.page(@game) + verdict.page(@game, sent)
}
