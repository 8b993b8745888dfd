test "times are read as seconds, minutes and hours" {
  expect parse("7") == 700 and parse("90") == 9000
  expect parse("0.25") == 25 and parse("0.5") == 50 and parse("0.05") == 5 and parse("0.250") == 25
  expect parse("1:30.5") == 9050
  expect parse("1:02:03") == 372_300
  expect parse("99:59:59.99") == max_ticks
}

test "a time between two ticks is refused, and not rounded" {
  expect parse(each("0.125", "1:00.001")) is none
}

test "what isn't a time is refused" {
  expect parse(
    each("", ".", "1.", ".5", "-1", "+1", "1:5", "1:60", "1::00", "1:00:00:00", "1.é", "2s")
  ) is none
  expect parse(each("100:00:00", "99999999999999999999")) is none
}

test "times are written to the hundredth" {
  expect format(0) == "0:00.00" and format(9050) == "1:30.50" and format(372_301) == "1:02:03.01"
}

test "a time reads back as it was written" (time: Time) { expect parse(format(time)) == time }
