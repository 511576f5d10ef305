test "millimeters are read exactly" {
  expect Field.start.read("40.005") == 40_005
  expect Field.start.read(" 40. ") == 40_000
  expect Field.division.read(".02") == 20
}

test "a Japanese keyboard's digits are read" {
  expect Field.start.read("４０。５") == 40_500
  expect Field.speeds.read_list("１００、２００　４００") == [100, 200, 400]
}

test "what isn't a diameter is refused, and never guessed at" {
  typed =
    each("", " ", ".", "4o", "-40", "40,5", "1,000", "1e2", "40.0005", "0.499", "1000.001", "4 0")
  advice = "Enter a number from 0.5 to 1000, with up to 3 decimals."
  expect Field.start.read(typed) fails Mistake { field: :start, advice }
}

test "a whole number may have commas, but only between its thousands" {
  expect Field.hourly_rate.read("4,500") == 4500
  expect Field.hourly_rate.read(each("45,00", "4.5", ",", "99999999999999999999")) fails Mistake {
    ..,
  }
}

test "a list is put in order, without repeats" {
  expect Field.feeds.read_list("0.2, 0.05\n0.20 0.1,") == [50, 100, 200]
}

test "a list with one bad number is refused, and names it" {
  advice = "“1” won't do. Enter a whole number from 10 to 5,000."
  expect Field.speeds.read_list("600 1,200") fails Mistake { field: :speeds, advice }
}

test "a list has from 1 to 48 numbers" {
  speeds = List.filled_by(49, i => "{100 + i}")
  expect Field.speeds.read_list(speeds[..48].join(" ")).size == 48
  expect Field.speeds.read_list(each(" , ", speeds.join(" "))) fails Mistake { .. }
}

test "a number reads back as it's written" (field: Field, offset: u32) {
  number = field.low + offset % (field.high - field.low + 1)
  expect field.read(field.write(number)) == number
}
