test "a step fits a row if it's the row's size, less any padding" {
  expect step_fits(16, 16) and not step_fits(each(-16, 0, 15, 17, 32), 16)
  expect step_fits(each(13, 16), 16, max_padding: 3)
  expect not step_fits(each(12, 17), 16, max_padding: 3) and not step_fits(0, 2, max_padding: 3)
}

test "a step across a mark fits a row if it's some whole rows" {
  expect step_fits(each(16, 48), 16, is_repeated: true)
  expect not step_fits(each(-16, 0, 15, 40), 16, is_repeated: true, max_padding: 3)
}
