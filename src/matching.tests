import random

fn gains_of(rows: [List<Int?>]) -> List<Gains> {
  rows.map(row => {
    var gains = Map<Size, Integer>()
    for column, cell in row {
      if cell is some(gain) { gains[column] = Integer.from_int(gain) }
    }

    gains
  })
}

// Tries every choice for each row from `first` on.
fn most_gain(rows: [List<Int?>], first: Size, taken: [Size]) -> Int {
  row = rows.get(first) else return 0
  var most = most_gain(rows, first + 1, taken)
  for column, cell in row {
    if cell is some(gain) and not taken.has(column) {
      most = max(most, gain + most_gain(rows, first + 1, taken + [Size(column)]))
    }
  }

  most
}

test "a row gives up its best column, or goes without, for the greater total" {
  expect best_matching(gains_of([[9, 8], [7, 1]]), 2) == [1, 0]
  expect best_matching(gains_of([[3], [5], [4]]), 1) == [none, 0, none]
  expect best_matching(gains_of([[none, -1], []]), 2) == [none, none]
}

test "no matching gains more" (seed: u64) {
  var rng = random.new(seed)
  (row_count, column_count, spread) = (rng.below(6), rng.below(6), each(3, 100))
  rows = List.filled_by(row_count, _ => {
    List.filled_by(column_count, _ => if rng.below(4) == 0 {
      none
    } else {
      some(rng.below(spread) - 1)
    })
  })

  var total = 0, taken = Set<Size>()
  for row, choice in best_matching(gains_of(rows), column_count) {
    column = choice else continue
    expect not taken.has(column)
    taken.add(column)
    total += rows[row][column] else panic("the row can't have that column")
  }

  expect total == most_gain(rows, 0, [])
}

test "the check accepts only a best matching, with prices that show it" {
  rows = gains_of([[9, 8, none], [7, 1, 0]])
  prices = [2, 1, 0].map(Integer.from_int)
  good = Market { choices: [1, 0], holders: [1, 0, none], prices }
  expect good.is_settled(rows)
  expect not Market { ..good, choices: [0, 1], holders: [0, 1, none] }.is_settled(rows)
  expect not Market { ..good, choices: [0, 0] }.is_settled(rows)
  expect not Market { ..good, choices: [none, 0] }.is_settled(rows)
  expect not Market { ..good, prices: [2, 1, 1].map(Integer.from_int) }.is_settled(rows)
}
