import ./samples { grouping }

fn of(variable: Size, categories: [Size]) -> Subtotal {
  Subtotal { name: "s", variable, categories }
}

test "people share a piece if they're in just the same subtotals of the variable" {
  years = grouping([1, 1, 1, 1, 1], [4, 3, 2, 1, 0])
  expect divide([], 0, years).group_of == [0, 0, 0, 0, 0]
  expect divide([of(0, [2, 1]), of(1, [1])], 0, years).group_of == [0, 0, 1, 1, 0]
  expect divide([of(0, [2, 1]), of(0, [2, 3])], 0, years).group_of == [0, 3, 2, 1, 0]
}
