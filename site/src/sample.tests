import ./helpers { numbers }
import ./plan { best_plan }

test "the sample yard pairs up as it does by hand" {
  expect numbers(best_plan(sample_stock, [])) == [
    (1, 24), (2, 26), (3, 23), (4, 31), (5, 27), (7, 28), (8, 30),
    (9, 32), (10, 21), (12, 25), (13, 35), (14, 22), (16, 29),
  ]
}
