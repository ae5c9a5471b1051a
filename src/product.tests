test "a part relies only on earlier parts, so the web has no cycle" (seed: u32) {
  for link in Web.new(seed).links { expect Int(link.used) < Int(link.user) }
}

test "reliance passes down through links, and never up or sideways" (seed: u32) {
  web = Web.new(seed)
  expect web.rests_on(:invoices, :money) and not web.needs(:invoices).has(:money)
  expect web.rests_on(:clock, :clock)
  expect not web.rests_on(:money, :invoices)
  expect not web.rests_on(:vans, :invoices)
  expect web.users(:orders) == [:invoices, :vans]
}

test "the seed decides the web" {
  expect Web.new(1) == Web.new(1)
  expect Web.new(1) != Web.new(2)
}
