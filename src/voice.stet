// What the dry storm says.
import unicode/wrapping
import ./numbers { in_words, thousands_in_words }
import ./prophecy { Prophecy }
import ./season { Season }

const on_more_fallen: List<Text> = [
  "I had thought better of you.",
  "I didn't ask for so many.",
  "They believed us both.",
  "You needn't help me.",
]

const on_fewer_fallen: List<Text> = [
  "I am patient.",
  "The others are only late.",
  "The season isn't over.",
  "I don't mind being wrong slowly.",
]

pub fn foretell(prophecy: Prophecy) -> Text {
  nights = prophecy.nights.size
  when = if nights == 1 { "Tonight" } else { "In {in_words(nights)} nights" }
  sentence = "{when}, {thousands_in_words(prophecy.fallen())} of these lie down."
  if aside(prophecy) is some(more) { "{sentence} {more}" } else { sentence }
}

// Adds the most telling other thing that happens on the line, if there is one.
fn aside(prophecy: Prophecy) -> Text? {
  (start, end) = (prophecy.start, prophecy.end())
  drinking = thousands_in_words(prophecy.drinking())
  if end.is_won() and not start.is_won() {
    return "And {drinking} drink, and that's your half. I looked for another way."
  }

  if prophecy.drinking() > 0 { return "I can spare you the {drinking} who drink." }
  if prophecy.fallen() == 0 { return "I will look again." }
  if end.nights_left() == 0 { return "The rest never see the river." }
  if start.has_half_left() and not end.has_half_left() {
    return "After that, you no longer have half."
  }

  none
}

// Sets a prophecy that has come due beside what really happened.
pub fn reckon(prophecy: Prophecy, now: Season) -> Text {
  fallen = now.lost - prophecy.start.lost
  said = "{capitalized(in_words(prophecy.nights.size))} nights ago I said {thousands_in_words(prophecy.fallen())}."
  if fallen == prophecy.fallen() { return "{said} Count them." }

  remarks = if fallen > prophecy.fallen() { on_more_fallen } else { on_fewer_fallen }
  "{said} It was {thousands_in_words(fallen)}. {remarks[now.nights_passed % remarks.size]}"
}

fn capitalized(word: Str) -> Text { word[..1].upper_ascii() + word[1..] }

pub fn farewell(season: Season) -> Str {
  if season.is_won() { return "They will never know which of us it was. I will." }
  if season.arrived == 0 { return "I only ever made a sound. They did the rest." }
  "Some of them drank. They will tell the calves that thunder means water."
}

// Sets a speech apart, and fits it to an 80-column terminal.
pub fn quoted(speech: Str) -> Text {
  "  " + wrapping.at_spaces("\"{speech}\"", 74.0, word => F64(word.size)).join("\n   ")
}
