test "the year runs from spring to winter, and starts again" {
  expect Time { tick: 0 }.label() == "Year 1, spring, day 1 of 2"
  expect Time { tick: 799 }.label() == "Year 1, spring, day 1 of 2"
  expect Time { tick: 800 }.label() == "Year 1, spring, night 1 of 2"
  expect Time { tick: 2400 }.label() == "Year 1, summer, day 1 of 3"
  expect Time { tick: 5999 }.label() == "Year 1, summer, night 3 of 3"
  expect Time { tick: 6000 }.label() == "Year 1, autumn, day 1 of 2"
  expect Time { tick: 10_799 }.label() == "Year 1, winter, night 2 of 2"
  expect Time { tick: 10_800 }.label() == "Year 2, spring, day 1 of 2"
}

test "the river is frozen all winter, and then floods" {
  waters = [8399, 8400, 10_799, 10_800, 11_459, 11_460].map(tick => Time { tick }.water())
  expect waters == [:open, :frozen, :frozen, :flood, :flood, :open]
}
