test "a near repeat can reach into its own output" {
  repeat = (5 * 256 + 1) * 8 + 7
  expect fold_repeats(:once, [8, 3, 8, 3, 8, 3, 8, 4]) == [8, 3, repeat, 4]
  expect unfold_repeats(:once, [8, 3, repeat, 4]) == [8, 3, 8, 3, 8, 3, 8, 4]
}

test "a near repeat reaches 256 words back, and no further" {
  size = each(255, 256, 257)
  words = List.filled_by(2 * size, index => Size(index % size * 8))
  expect fold_repeats(:once, words).size == if size <= 256 { size + 1 } else { 2 * size }
  expect unfold_repeats(:once, fold_repeats(:once, words)) == words
}

test "a far repeat, worked by hand" {
  form = each(Form.all)
  expect unfold_repeats(form, [3, 80, 4, 3, 5, 5, 3, 6]) == [3, 80, 4, 3, 80, 4, 3, 80, 4, 6]
}

test "a far repeat goes on through the projectors in turn, worked by hand" {
  // Projectors 0, 1 and 2 fade up, and then 0 again, which is the one of rank 2.
  expect unfold_repeats(:once, [3, 11, 19, 3, 5, 4, 1]) == [3, 11, 19, 3, 11, 19, 3, 11]

  // Projector 1 had the rank 1 + 1. Now that two have had orders, 2 stands for projector 0.
  expect unfold_repeats(:once, [3, 11, 5, 1, 1]) == [3, 11, 3]
}
