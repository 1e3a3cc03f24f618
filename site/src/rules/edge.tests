test "an edge fits its complement only when that's reversed" {
  expect answer_to([3, 1, 0, -2]) == [2, 0, -1, -3]
  expect fits([3, 1, 0, -2], [2, 0, -1, -3])
  expect not fits([3, 1, 0, -2], [-3, -1, 0, 2])
  expect not fits([3, 1, 0, -2], [-2, 0, 1, 3])
}

test "one height that's out by one, or one step too many, spoils a fit" {
  expect not fits([3, 1, 0, -2], [2, 0, -1, -4])
  expect not fits([3, 1, 0, -2], [0, 2, 0, -1, -3])
}

test "a gap doesn't make up for a collision" {
  expect overlaps([2, 0, -1], [-1, 0, 0]) == [2, 0, -2]
  expect misfit([2, 0, -1], [-1, 0, 0]) == 4
}

test "two edges differ by the same amount from either side" (steps: List<(Height, Height)>) {
  first = steps.map(step => step.0)
  second = steps.map(step => step.1)
  expect misfit(first, second) == misfit(second, first)
  expect fits(first, second) == fits(second, first)
}
