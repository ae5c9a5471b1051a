import ./reading

test "the map shows each part's state, and the parts below it" {
  var game = Game.new(1)
  game.ship()
  for _ in 0..2 { game.next_week() }
  game.assign([:otto], :tests(:clock))
  game.assign([:priya], :complaints(none))
  game.next_week()
  expect map(game.workshop) == """

    PART      BUILT    CODE     TESTS  LOGGING  RELIES ON
    storage   done     messy           on
    clock     done     messy    +
    network   done     messy                    clock
    recipes   done     messy           on       storage
    money     done     tangled                  network
    accounts  37%      tidy                     storage and clock
    calendar  50%      tidy                     storage and clock
    ovens     blocked                           recipes and calendar
    pantry    blocked                           recipes and calendar
    orders    blocked                           money and pantry
    invoices  blocked                           calendar and orders
    vans      blocked                           network and orders

    """
}

test "the map shows just the links that symptoms spread along" (seed: u32) {
  game = Game.new(seed)
  expect reading.links_on_map(map(game.workshop)) == Set.of(game.market.web.links)
}
