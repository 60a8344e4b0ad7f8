import ./helpers { black, green, numbers, stock_of }

expect best_plan(Stock(), []).is_empty()

test "a plan leaves out other colors, fitted pieces and rejected pairs" {
  var stock = stock_of([450.0, 450.0], [449.5, 449.0, 448.0])
  stock.add(:lid, green(4, 449.5))
  stock.confirm(Pair { tank: black(1, 450.0), lid: black(1, 449.5) })
  stock.reject(Pair { tank: black(2, 450.0), lid: black(2, 449.0) })
  expect numbers(best_plan(stock, [])) == [(2, 3)]
}

test "the check turns down a plan that could have had one more pair" {
  stock = stock_of([450.0, 452.0], [449.5, 447.0])
  greedy = [Pair { tank: black(1, 450.0), lid: black(1, 449.5) }]
  expect is_plan(stock, greedy) and not is_shown_largest(candidates(stock), greedy)
  expect is_shown_largest(candidates(stock), best_plan(stock, greedy))
}

test "the check turns down a plan that has the most pairs, but leaves over a tank on order" {
  var stock = stock_of([450.0, 451.0], [449.0])
  evenest = best_plan(stock, [])
  stock.set_on_order(black(2, 451.0), true)
  expect is_shown_largest(candidates(stock), evenest)
  expect not is_shown_to_serve_most(stock, candidates(stock), evenest)
  expect numbers(best_plan(stock, evenest)) == [(2, 1)]
}
