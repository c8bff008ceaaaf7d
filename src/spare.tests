// How much a trade leaves for the change itself.
fn room(trade: Trade) -> Int {
  match trade {
    :set_aside(bytes) => -bytes
    :give_up(bytes) => bytes
  }
}

test "each try leaves a change a little more room, until all the spare memory has been offered" {
  (first, most_tries) =
    each((Trade.give_up(0), 69), (:set_aside(100), 69), (:set_aside(256_000), 115))
  var trade = first, tries = 1
  while trade.next() is some(next) {
    expect 0 < room(next) - room(trade) <= max(room(trade).abs() / 8, 250)
    trade = next
    tries += 1
  }

  expect room(trade) >= 2_000_000 and tries <= most_tries
}

test "the spare memory stays between nothing and 2 MB" {
  var spare = Spare.new()
  for (trade, size) in [
    (Trade.set_aside(20_000), 20_000),
    (:give_up(250), 19_750),
    (:set_aside(2_000_000), 2_000_000),
    (:give_up(16_001), 1_983_999),
    (:give_up(2_000_000), 0),
  ] {
    spare.trade(trade)
    expect spare.size() == size
  }
}
