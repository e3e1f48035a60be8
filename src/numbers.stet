// Numbers as the storm speaks them.

const ones: List<Text> = [
  "none", "one", "two", "three", "four", "five", "six", "seven", "eight", "nine", "ten", "eleven",
  "twelve", "thirteen", "fourteen", "fifteen", "sixteen", "seventeen", "eighteen", "nineteen",
]

const tens: List<Text> = [
  "twenty", "thirty", "forty", "fifty", "sixty", "seventy", "eighty", "ninety",
]

pub fn in_words(number: Int) -> Text {
  require 0 <= number < 1000

  if number < 100 { return below_a_hundred(number) }
  hundreds = "{ones[number / 100]} hundred"
  if number % 100 == 0 { hundreds } else { "{hundreds} and {below_a_hundred(number % 100)}" }
}

fn below_a_hundred(number: Int) -> Text {
  require 0 <= number < 100

  if number < 20 { return ones[number] }
  if number % 10 == 0 {
    tens[number / 10 - 2]
  } else {
    "{tens[number / 10 - 2]}-{ones[number % 10]}"
  }
}

pub fn thousands_in_words(thousands: Int) -> Text {
  require 0 <= thousands <= 1000

  match thousands {
    0 => "none"
    1000 => "one million"
    else => "{in_words(thousands)} thousand"
  }
}

expect thousands_in_words(0) == "none"
expect thousands_in_words(13) == "thirteen thousand"
expect thousands_in_words(90) == "ninety thousand"
expect thousands_in_words(200) == "two hundred thousand"
expect thousands_in_words(407) == "four hundred and seven thousand"
expect thousands_in_words(999) == "nine hundred and ninety-nine thousand"
expect thousands_in_words(1000) == "one million"

test "no two numbers sound alike" {
  var heard = Set<Text>()
  for thousands in 0..=1000 { expect heard.add(thousands_in_words(thousands)) }
}
