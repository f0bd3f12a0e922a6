expect divide(whole_machine, [3, 1]) == [750_000, 250_000]
expect divide(100, [1, 1, 1]) == [33, 33, 33]
expect divide(100, []).is_empty()

test "twice the shares allow twice the use" {
  small = Standing { use: 100, shares: 1 }
  expect Standing { use: 199, shares: 2 }.ranks_before(small)
  expect not Standing { use: 200, shares: 2 }.ranks_before(small)
  expect small.ranks_before(Standing { use: 201, shares: 2 })
}
