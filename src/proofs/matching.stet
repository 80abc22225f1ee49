// Why no matching gains more than a settled market's. A matching's gain is its rows' profits plus
// what they pay. A rival has no more profit in any row, and can't pay more than all the prices.
part of matching

spec fn price_of(prices: [Integer], choice: Size?) -> Int {
  column = choice else return 0
  price = prices.get(column) else return 0
  price.value()
}

spec fn profit_from(gains: Gains, choice: Size?, prices: [Integer]) -> Int {
  gain_from(gains, choice) - price_of(prices, choice)
}

spec fn is_most_profit(gains: Gains, choice: Size?, prices: [Integer]) -> Bool {
  profit_from(gains, choice, prices) >= 0 and every column, gain in gains {
    gain.value() - price_of(prices, column) <= profit_from(gains, choice, prices)
  }
}

spec fn are_clearing(rows: [Gains], prices: [Integer], choices: [Size?]) -> Bool {
  choices.size == rows.size
    and (every row, gains in rows { is_most_profit(gains, choices[row], prices) })
    and every column, price in prices {
      price.value() == 0 or (price.value() > 0 and is_taken(choices, choices.size, column))
    }
}

spec fn is_taken(choices: [Size?], count: Int, column: Int) -> Bool {
  any row in 0..min(count, choices.size) { choices[row] is some(chosen) and chosen == column }
}

// What the first `count` rows pay for the first `width` columns.
spec fn paid(prices: [Integer], choices: [Size?], count: Int, width: Int) -> Int {
  if width <= 0 or width > prices.size { return 0 }
  last = if is_taken(choices, count, width - 1) { prices[width - 1].value() } else { 0 }
  paid(prices, choices, count, width - 1) + last
}

proof fn another_row_pays(prices: [Integer], choices: [Size?], row: Int, width: Int) {
  require has_none_twice(choices), 0 <= row < choices.size, 0 <= width <= prices.size
  claim paid(prices, choices, row + 1, width)
    == paid(prices, choices, row, width)
      + if choices[row] is some(column) and column < width { prices[column].value() } else { 0 }
  decreases width

  if width > 0 { another_row_pays(prices, choices, row, width - 1) }
}

// The rows already pay for every column that isn't free.
proof fn rival_pays_no_more(
  rows: [Gains],
  prices: [Integer],
  choices: [Size?],
  rival: [Size?],
  width: Int,
) {
  require are_clearing(rows, prices, choices), 0 <= width <= prices.size
  claim paid(prices, rival, rows.size, width) <= paid(prices, choices, rows.size, width)
  decreases width

  if width > 0 { rival_pays_no_more(rows, prices, choices, rival, width - 1) }
}

proof fn rival_profits_no_more(
  rows: [Gains],
  prices: [Integer],
  choices: [Size?],
  rival: [Size?],
  count: Int,
) {
  require are_clearing(rows, prices, choices), 0 <= count <= rows.size
  require is_matching(rows, choices), is_matching(rows, rival)
  claim total_gain(rows, rival, count) - paid(prices, rival, count, prices.size)
    <= total_gain(rows, choices, count) - paid(prices, choices, count, prices.size)
  decreases count

  if count > 0 {
    rival_profits_no_more(rows, prices, choices, rival, count - 1)
    another_row_pays(prices, choices, count - 1, prices.size)
    another_row_pays(prices, rival, count - 1, prices.size)
  }
}

proof fn settled_is_best(rows: [Gains], prices: [Integer], choices: [Size?], rival: [Size?]) {
  require are_clearing(rows, prices, choices), is_matching(rows, choices), is_matching(rows, rival)
  claim total_gain(rows, rival, rows.size) <= total_gain(rows, choices, rows.size)

  rival_profits_no_more(rows, prices, choices, rival, rows.size)

  // What's left of its gain is what it pays.
  rival_pays_no_more(rows, prices, choices, rival, prices.size)
}
