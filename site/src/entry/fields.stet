// The figures that someone types, and how each is read.
import json { Json }
import ../words

// The parts of the form.
pub table Part | label: Str {
  job          | "Job"
  metal        | "Metal"
  lathe        | "Lathe"
  price        | "Price"
}

// A fine field is read in thousandths of its unit, and so are its limits. The metal's fields have
// no `initial` text, since theirs comes from the handbook.
pub table Field | part: Part | label: Str | unit: Str | is_fine: Bool | low: Int | high: Int
    | initial: Str {
  start         | :job   | "Starting diameter"       | "mm"     | true  | 500 | 1_000_000 | "50"
  finished      | :job   | "Finished diameter"       | "mm"     | true  | 500 | 1_000_000 | "32"
  length        | :job   | "Length to turn"          | "mm"     | true  | 100 | 5_000_000 | "120"
  roughness     | :job   | "Smoothness, Ra"          | "µm"     | true  | 100 | 50_000    | "1.6"
  nose          | :job   | "Tool nose radius"        | "mm"     | true  | 50  | 5000      | "0.4"
  rough_speed   | :metal | "Roughing speed"          | "m/min"  | false | 1   | 1000      | ""
  finish_speed  | :metal | "Finishing speed"         | "m/min"  | false | 1   | 1000      | ""
  deepest_cut   | :metal | "Deepest cut"             | "mm"     | true  | 10  | 20_000    | ""
  finish_depth  | :metal | "Finishing depth"         | "mm"     | true  | 10  | 20_000    | ""
  heaviest_feed | :metal | "Heaviest feed"           | "mm/rev" | true  | 10  | 3000      | ""
  force         | :metal | "Cutting force"           | "N/mm²"  | false | 100 | 6000      | ""
  speeds        | :lathe | "Spindle speeds"          | "rpm"    | false | 10  | 5000      | "45 70 110 175 280 440 700 1100"
  feeds         | :lathe | "Feeds"                   | "mm/rev" | true  | 5   | 3000      | "0.05 0.08 0.12 0.16 0.2 0.25 0.32 0.4"
  motor         | :lathe | "Motor"                   | "kW"     | true  | 50  | 50_000    | "2.2"
  efficiency    | :lathe | "Drive efficiency"        | "%"      | false | 10  | 100       | "75"
  division      | :lathe | "One division"            | "mm"     | true  | 1   | 500       | "0.05"
  marks         | :lathe | "Divisions in a turn"     | ""       | false | 10  | 500       | "80"
  touch         | :lathe | "Reading at touch"        | ""       | false | 0   | 499       | "0"
  handling      | :lathe | "Time between passes"     | "s"      | false | 0   | 3600      | "20"
  pieces        | :price | "Pieces"                  | ""       | false | 1   | 100_000   | "12"
  hourly_rate   | :price | "Shop rate"               | "¥/h"    | false | 0   | 1_000_000 | "4,500"
  setup         | :price | "Setting up"              | "min"    | false | 0   | 1440      | "20"
  loading       | :price | "Loading each piece"      | "s"      | false | 0   | 3600      | "60"
  material      | :price | "Material for each piece" | "¥"      | false | 0   | 1_000_000 | "600"
}

pub Field is Json

// A quick-change gearbox has 48 feeds.
pub const max_list_size = 48

type Thousandths = Decimal(3)

// What's wrong with a field, in a sentence for the person who typed it. `step` says whose field
// it is, if each step has one.
pub data Mistake { field: Field, advice: Text, step: Size = 0 }

pub fn Field.is_list(self) -> Bool { self is :speeds | :feeds }

pub fn Field.belongs_to_step(self) -> Bool { self is :finished | :length | :roughness }

// The lathe and the rate are the shop's, and stay as they are whichever job is on the bench.
pub fn Field.belongs_to_shop(self) -> Bool { @part is :lathe or self is :hourly_rate }

// Writes a number as someone would type it in this field.
pub fn Field.write(self, number: Int) -> Text {
  if @is_fine { words.thousandths(number) } else { number.with_commas() }
}

pub fn Field.read(self, typed: Str) -> Int {
  claim if succeeds { @low <= result <= @high }

  text = half_width(typed)
  number = (if @is_fine { read_thousandths(text.trim()) } else { read_whole(text.trim()) })
    else fail Mistake { field: self, advice: @advice() }
  if number < @low or number > @high { fail Mistake { field: self, advice: @advice() } }
  number
}

// Reads a list of numbers, and puts them in order without repeats.
pub fn Field.read_list(self, typed: Str) -> List<Int> {
  claim if succeeds {
    result.size > 0 and every number in result { @low <= number <= @high }
  }

  // No speed or feed is made up, and none is dropped.
  claim if succeeds {
    every number in result {
      any word in listed(typed) { @read(word) returns found and found == number }
    }
  }

  claim if succeeds {
    every word in listed(typed) { @read(word) returns number and result.has(number) }
  }

  // The chart takes the last for the highest, and draws one dot for each.
  claim if succeeds {
    result.size <= max_list_size and every i in 1..result.size { result[i - 1] < result[i] }
  }

  var numbers = List<Int>()
  entries = listed(typed)
  for at, word in entries {
    invariant every number in numbers {
      any done in entries[..at] { @read(done) returns found and found == number }
    }

    invariant every done in entries[..at] { @read(done) returns found and numbers.has(found) }
    invariant every j in 0..numbers.size {
      every i in 0..j { numbers[i] != numbers[j] }
    }

    number = @read(word) catch _ { fail Mistake { field: self, advice: @advice_on(word) } }
    if not numbers.has(number) { numbers.push(number) }
  }

  if numbers.is_empty() or numbers.size > max_list_size {
    fail Mistake {
      field: self,
      advice: "List from 1 to {max_list_size}, with spaces between them.",
    }
  }

  numbers.sorted()
}

// A comma with a digit on each side is part of its number. Spaces, "、" and other commas separate.
fn listed(typed: Str) -> List<Text> {
  chars = half_width(typed.replace("、", " ")).char_list()
  var spaced = ""
  for at, char in chars {
    is_in_number = 0 < at < chars.size - 1 and chars[at - 1].is_digit() and chars[at + 1].is_digit()
    spaced.push_char(if char == ',' and not is_in_number { ' ' } else { char })
  }

  spaced.words().list().map(word => word)
}

// A word with commas is quoted whole, since a part of it could hide them, or pass for a good list.
fn Field.advice_on(self, word: Str) -> Text {
  if not word.has(',') { return "“{word.first_chars(12)}” won't do. {@advice()}" }
  decimals = if @is_fine { ", and use a point for decimals" } else { "" }
  "“{word}” won't do. Put spaces between numbers{decimals}. {@advice()}"
}

fn Field.advice(self) -> Text {
  range = "from {@write(@low)} to {@write(@high)}"
  if @is_fine {
    "Enter a number {range}, with up to 3 decimals."
  } else {
    "Enter a whole number {range}."
  }
}

// A comma isn't read here, since 1,250 might mean either 1.25 or 1250.
fn read_thousandths(text: Str) -> Int? {
  if not text.bytes.all(byte => byte.is_digit() or byte == '.') { return none }
  Thousandths.read(text)?.units
}

fn read_whole(text: Str) -> Int? {
  number = try text.replace(",", "").to_int()
  if text.has(',') and text != number.with_commas() { return none }
  number
}

// A Japanese keyboard types full-width digits and its own stops, as in ４０。５.
fn half_width(typed: Str) -> Text {
  var text = ""
  for char in typed.chars {
    match char {
      '０'..='９' => text.add("{Int(char) - 0xFF10}")
      '．' | '。' => text.push('.')
      '，' | '、' => text.push(',')
      '\u{3000}' => text.push(' ')
      else => text.push_char(char)
    }
  }

  text
}
