import ./notebook
import ./reading

test "the map shows each part's state, and the parts below it" {
  var game = Game.new(1)
  game.ship()
  for _ in 0..2 { game.next_week() }
  game.assign([:otto], :tests(:clock))
  game.assign([:priya], :complaints(none))
  game.next_week()
  expect map(game.workshop) == """

    PART      BUILT    CODE     TESTS  LOGGING  RELIES ON
    storage   done     messy           on
    clock     done     messy    +
    network   done     messy                    clock
    recipes   done     messy           on       storage
    money     done     tangled                  network
    accounts  37%      tidy                     storage and clock
    calendar  50%      tidy                     storage and clock
    ovens     blocked                           recipes and calendar
    pantry    blocked                           recipes and calendar
    orders    blocked                           money and pantry
    invoices  blocked                           calendar and orders
    vans      blocked                           network and orders

    """
}

test "the map shows just the links that symptoms spread along" (seed: u32) {
  game = Game.new(seed)
  expect reading.links_on_map(map(game.workshop)) == Set.of(game.market.web.links)
}

test "the map, the customers and the status agree with the reports" (seed: u32) {
  set_time_limit(120s)
  var takings = 0
  _ = notebook.follow(seed, (_, notes, game) => {
    for part, cell in reading.map_column(map(game.workshop), "BUILT") {
      expect cell.starts_with("done") == notes.finished.has(part)
    }

    for part, cell in reading.map_column(map(game.workshop), "LOGGING") {
      expect cell.starts_with("on") == notes.logged.has(part)
    }

    subscribers = notes.subscribers()
    rows = customers(game.market).lines().map(row => reading.unwrapped(row))
    for baker, version in notes.runs {
      [row] = rows.filter(row => row.starts_with("{baker.title} 0.{version} "))
        else panic("{baker.title} isn't running 0.{version}: {rows}")
      expect row.contains(" gone ") == (not subscribers.has(baker))
    }

    takings += 120 * subscribers.size
    rewards = 1500 * notes.endings.count(ending => ending.is_kept)
    cash = 78_000 - 3000 * notes.week - 400 * notes.disks.size + takings + rewards
    unsolved =
      Set.of(notes.letters.map(letter => letter.fault)).count(fault => notes.fix_of(fault) is none)
    summary = status(game)
    expect summary.starts_with("\n${cash.with_commas()} ({cash / 3000} week")
    expect summary.contains("| {notes.finished.size} of 12 parts | {subscribers.size} customer")
    expect summary.contains("| {unsolved} unsolved\n")
  })
}
