import ./notebook
import ./reading
import ./session { Session }
import ./typing { type_in, weeks }

test "the map shows each part's state, and the parts below it" {
  var game = Game.new(1)
  game.ship()
  for _ in 0..2 { game.next_week() }
  game.assign([:otto], :tests(:clock))
  game.assign([:priya], :complaints(none))
  game.next_week()
  expect map(game.workshop) == """

    PART      BUILT    CODE     TESTS  LOGGING  RELIES ON
    storage   done     messy           on
    clock     done     messy    +
    network   done     messy                    clock
    recipes   done     messy           on       storage
    money     done     tangled                  network
    accounts  37%      tidy                     storage and clock
    calendar  50%      tidy                     storage and clock
    ovens     blocked                           recipes and calendar
    pantry    blocked                           recipes and calendar
    orders    blocked                           money and pantry
    invoices  blocked                           calendar and orders
    vans      blocked                           network and orders

    """
}

test "the map shows just the links that symptoms spread along" (seed: u32) {
  game = Game.new(seed)
  expect reading.links_on_map(map(game.workshop)) == Set.of(game.market.web.links)
}

test "the customers are listed with their versions, moods and habits" {
  var session = Session.new(1)
  expect session.respond("customers") == "You have no customers. They come after you ship.\n"
  expect type_in(edit session, "ship, {weeks(5)} ship, {weeks(4)} customers") == """

    CUSTOMER      RUNS  MOOD       HABIT
    Thierry       0.2   content    takes a while
    Mrs. Pym      0.2   FURIOUS    takes a while
    Ms. Voss      0.2   gone       distrusts new disks
    Moonbeam      0.2   FURIOUS    distrusts new disks
    Sister Agnes  0.2   grumbling  takes a while

    """
}

test "the map, the customers and the status agree with the reports" (seed: u32) {
  set_time_limit(120s)
  var takings = 0
  _ = notebook.follow(seed, (_, notes, game) => {
    for part, cell in reading.map_column(map(game.workshop), "BUILT") {
      expect cell.starts_with("done") == notes.finished.has(part)
    }

    for part, cell in reading.map_column(map(game.workshop), "LOGGING") {
      expect cell.starts_with("on") == notes.logged.has(part)
    }

    subscribers = notes.subscribers()
    rows = customers(game.market).lines().map(row => reading.unwrapped(row))
    for baker, version in notes.runs {
      [row] = rows.filter(row => row.starts_with("{baker.title} 0.{version} "))
        else panic("{baker.title} isn't running 0.{version}: {rows}")
      expect row.contains(" gone ") == (not subscribers.has(baker))
    }

    takings += 120 * subscribers.size
    rewards = 1500 * notes.endings.count(ending => ending.is_kept)
    cash = 78_000 - 3000 * notes.week - 400 * notes.disks.size + takings + rewards
    unsolved =
      Set.of(notes.letters.map(letter => letter.fault)).count(fault => notes.fix_of(fault) is none)
    summary = status(game)
    expect summary.starts_with("\n${cash.with_commas()} ({cash / 3000} week")
    expect summary.contains("| {notes.finished.size} of 12 parts | {subscribers.size} customer")
    expect summary.contains("| {unsolved} unsolved\n")
  })
}
