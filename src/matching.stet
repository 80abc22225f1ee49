// Gives rows their own columns for the greatest total gain, by the Hungarian method. The graph
// library's version takes only 32-bit numbers, which can't hold an exact coefficient.
part proofs/matching

import big { Integer }

// What a row gains from each column that it may have. It gains 0 by going without.
pub type Gains = Map<Size, Integer>

// Says that each row has one of its own columns or none, and that no two have the same one.
pub spec fn is_matching<T>(rows: [Map<Size, T>], choices: [Size?]) -> Bool {
  choices.size == rows.size and has_none_twice(choices) and every row, choice in choices {
    if choice is some(column) { rows[row].has(column) }
  }
}

pub spec fn has_none_twice(choices: [Size?]) -> Bool {
  every one in 0..choices.size {
    every other in 0..one { choices[one] is none or choices[one] != choices[other] }
  }
}

pub spec fn gain_from(gains: Gains, choice: Size?) -> Int {
  column = choice else return 0
  gain = gains.get(column) else return 0
  gain.value()
}

// What the first `count` rows gain.
pub spec fn total_gain(rows: [Gains], choices: [Size?], count: Int) -> Int {
  if count <= 0 or count > min(rows.size, choices.size) { return 0 }
  total_gain(rows, choices, count - 1) + gain_from(rows[count - 1], choices[count - 1])
}

// Returns each row's column, if it gets one.
pub fn best_matching(rows: [Gains], column_count: Size) -> List<Size?> {
  claim is_matching(rows, result)
  claim every rival: List<Size?> {
    if is_matching(rows, rival) {
      total_gain(rows, rival, rows.size) <= total_gain(rows, result, rows.size)
    }
  }

  var market = Market.new(rows.size, column_count)
  for row in 0..rows.size { market.admit(rows, row) }
  if not market.is_settled(rows) { panic("the Hungarian method leaves the market settled") }
  prove every rival: List<Size?> {
    if is_matching(rows, rival) {
      total_gain(rows, rival, rows.size) <= total_gain(rows, market.choices, rows.size)
    }
  } by {
    settled_is_best(rows, market.prices, market.choices, rival)
  }

  market.choices
}

// Each column has a price, which rises as rows compete for it. A row's *profit* from a column is
// its gain less that price.
data Market { choices: List<Size?>, holders: List<Size?>, prices: List<Integer> }

fn Market.new(row_count: Size, column_count: Size) -> Market {
  Market {
    choices: List.filled(row_count, none),
    holders: List.filled(column_count, none),
    prices: List.filled(column_count, Integer.from_int(0)),
  }
}

// Returns true if no row would profit by a change, and each column that's left over is free. No
// matching can then gain more, however this one was found.
fn Market.is_settled(self, rows: [Gains]) -> Bool {
  claim if result {
    is_matching(rows, @choices) and are_clearing(rows, @prices, @choices)
  }

  if @choices.size != rows.size or @holders.size != @prices.size { return false }
  for row, gains in rows {
    if @choices[row] is some(column) and (column >= @holders.size or @holders[column] != row) {
      return false
    }

    if not is_best_buy(gains, @choices[row], @prices) { return false }
  }

  for column, price in @prices {
    is_held = @holders[column] is some(row) and row < rows.size and @choices[row] == column
    if price.sign() < 0 or (price.sign() > 0 and not is_held) { return false }
  }

  true
}

fn is_best_buy(gains: Gains, choice: Size?, prices: [Integer]) -> Bool {
  claim if result { is_most_profit(gains, choice, prices) }
  claim if result and choice is some(column) { gains.has(column) }

  profit = if choice is some(chosen) {
    gain = gains.get(chosen) else return false
    gain.sub(prices[chosen])
  } else {
    Integer.from_int(0)
  }

  profit.sign() >= 0 and gains.all((column, gain) => gain.sub(prices[column]).compare(profit) <= 0)
}

// The end of a chain in which each row takes the next one's column. The last `row` moves to
// `column`, or goes without, and `loss` is the profit that the whole chain gives up.
data Move { row: Size, column: Size?, loss: Integer }

// Adds a row to a settled market, by the chain of moves that loses least, and settles it again.
fn Market.admit(edit self, rows: [Gains], newcomer: Size) {
  // This is Dijkstra's search, with the best move so far to each column. Going without is none.
  var open = Map<Size?, Move>(), closed = Map<Size, Move>()
  var row = newcomer, loss = Integer.from_int(0)
  loop {
    offer(edit open, Move { row, column: none, loss })
    for column, gain in rows[row] {
      if not closed.has(column) {
        offer(edit open, Move { row, column, loss: loss.add(@prices[column]).sub(gain) })
      }
    }

    best = take_best(edit open)
    column = best.column else return @make_moves(best, closed)
    row = @holders[column] else return @make_moves(best, closed)
    loss = best.loss.add(rows[row][column]).sub(@prices[column])
    closed[column] = best
  }
}

fn offer(edit open: Map<Size?, Move>, take move: Move) {
  if open.get(move.column) is some(known) and known.loss.compare(move.loss) <= 0 { return }
  column = move.column
  open[column] = move
}

fn take_best(edit open: Map<Size?, Move>) -> Move {
  var best: Size? = none
  for column, move in open {
    if move.loss.compare(open[best].loss) < 0 { best = column }
  }

  open.swap_remove(best) else panic("it's one of the keys")
}

// Raises the price of each column that was fought over, and follows the chain back to the newcomer.
fn Market.make_moves(edit self, last: Move, closed: Map<Size, Move>) {
  for column, move in closed {
    @prices[column] = @prices[column].add(last.loss).sub(move.loss)
  }

  var row = last.row, choice = last.column
  loop {
    if choice is some(column) { @holders[column] = row }
    vacated = replace(edit @choices[row], choice) else return
    (row, choice) = (closed[vacated].row, vacated)
  }
}
