test "millimeters are read exactly" {
  expect Field.start.read("40.005") == 40_005
  expect Field.start.read(" 40. ") == 40_000
  expect Field.division.read(".02") == 20
}

test "a Japanese keyboard's digits are read" {
  expect Field.start.read("４０。５") == 40_500
  expect Field.speeds.read_list("１００、２００　４００") == [100, 200, 400]
}

test "what isn't a diameter is refused, and never guessed at" {
  typed =
    each("", " ", ".", "4o", "-40", "40,5", "1,000", "1e2", "40.0005", "0.499", "1000.001", "4 0")
  advice = "Enter a number from 0.5 to 1000, with up to 3 decimals."
  expect Field.start.read(typed) fails Mistake { field: :start, advice, step: 0 }
}

test "a whole number may have commas, but only between its thousands" {
  expect Field.hourly_rate.read("4,500") == 4500
  expect Field.hourly_rate.read(each("45,00", "4.5", ",", "99999999999999999999")) fails Mistake {
    ..,
  }
}

test "a list is put in order, without repeats" {
  expect Field.feeds.read_list("0.2, 0.05\n0.20 0.1,") == [50, 100, 200]
}

test "a list with one bad number is refused, and names it" {
  advice = "“1” won't do. Enter a whole number from 10 to 5,000."
  expect Field.speeds.read_list("600 1, 200") fails Mistake { field: :speeds, advice, step: 0 }
}

test "a list has from 1 to 48 numbers" {
  speeds = List.filled_by(49, i => "{100 + i}")
  expect Field.speeds.read_list(speeds[..48].join(" ")).size == 48
  expect Field.speeds.read_list(each(" , ", speeds.join(" "))) fails Mistake { .. }
}

test "a number reads back as it's written" (field: Field, offset: u32) {
  number = field.low + offset % (field.high - field.low + 1)
  expect field.read(field.write(number)) == number
}

type Millimeters = Int where 1 <= it <= 999
type Microns = Int where 0 <= it <= 999

test "a diameter is read digit for digit, however it's typed" (whole: Millimeters, part: Microns) {
  decimals = part.zero_pad(3)
  typed = each("{whole}.{decimals}", " 0{whole}.{decimals.trim_end_chars("0")} ")
  var full_width = ""
  for byte in typed.bytes {
    full_width.add(
      if byte.is_digit() {
        "０１２３４５６７８９".char_list()[byte - '0'].text()
      } else if byte == '.' {
        "．"
      } else {
        "\u{3000}"
      }
    )
  }

  expect Field.start.read(typed) == whole * 1000 + part
  expect Field.start.read(full_width) == whole * 1000 + part
}

// The README's rule, a key at a time. It gives each number with its commas and digits half-width.
fn numbers_typed(keys: [Str]) -> List<Text> {
  is_digit = keys.map(key => key is "1" | "100" | "５")
  var numbers: List<Text> = [""]
  for at, key in keys {
    is_between_digits = 0 < at < keys.size - 1 and is_digit[at - 1] and is_digit[at + 1]
    match key {
      "," | "，" if is_between_digits => numbers[numbers.size - 1].add(",")
      "," | "，" | "、" | " " => numbers.push("")
      else => numbers[numbers.size - 1].add(if key == "５" { "5" } else { key })
    }
  }

  numbers.filter(number => not number.is_empty())
}

test "every short list holds just the numbers typed, or is refused for the first bad one" {
  keyboard = ["1", "100", "５", ".", ",", "，", "、", " "]
  (field, length) = (each(Field.speeds, Field.feeds), each(1..=5))
  for draw in 0..keyboard.size.pow(length) {
    keys = List.filled_by(length, at => keyboard[draw / keyboard.size.pow(at) % keyboard.size])
    (typed, numbers) = (keys.join(""), numbers_typed(keys))
    advice = {
      _ = field.read_list(typed)
      ""
    } catch mistake {
      mistake.advice
    }

    if numbers.first_where(number => is_refused(field, number)) is some(bad) {
      quoted = if bad.has(',') { bad } else { bad.first_chars(12) }
      expect advice.starts_with("“{quoted}” won't do.")
      expect advice.contains("Put spaces between numbers") == bad.has(',')
      expect advice.contains("a point for decimals") == (bad.has(',') and field is :feeds)
    } else if numbers.is_empty() {
      expect advice.starts_with("List from 1 to 48")
    } else {
      expect Set.of(field.read_list(typed)) == Set.of(numbers.map(number => field.read(number)))
    }
  }
}

fn is_refused(field: Field, number: Str) -> Bool {
  _ = field.read(number) catch _ { return true }
  false
}

test "a list reads back as it's written, whatever separates its numbers" (offsets: [u16; 6]) {
  field = each(Field.speeds, Field.feeds)
  separator = each(" ", ", ", " ,", ",,", "，　", "、", ",\n")
  numbers = offsets.map(offset => field.high - offset % (field.high - field.low + 1))
  typed = numbers.map(number => field.write(number)).join(separator)
  expect Set.of(field.read_list(typed)) == Set.of(numbers)
}
