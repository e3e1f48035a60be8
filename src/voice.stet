// What the dry storm says.
import unicode/wrapping
import ./numbers { in_words, thousands_in_words }
import ./prophecy { Prophecy }
import ./season { Season }

const on_more_fallen: List<Text> = [
  "I had thought better of you.",
  "I didn't ask for so many.",
  "They believed us both.",
  "You needn't help me.",
]

const on_fewer_fallen: List<Text> = [
  "I am patient.",
  "The others are only late.",
  "The season isn't over.",
  "I don't mind being wrong slowly.",
]

pub fn foretell(prophecy: Prophecy) -> Text {
  nights = prophecy.nights.size
  when = if nights == 1 { "Tonight" } else { "In {in_words(nights)} nights" }
  sentence = "{when}, {thousands_in_words(prophecy.fallen())} of these lie down."
  aside = choose_aside(prophecy) else return sentence
  "{sentence} {aside_words(aside, thousands_in_words(prophecy.drinking()))}"
}

// What the storm may add to a prophecy, from the most telling to the least.
type Aside = half_arrives | some_drink | looks_again | time_runs_out | half_is_lost

table aside_words(aside: Aside, drinking: Str) -> Text {
  :half_arrives  | _ => "And {drinking} drink, and that's your half. I looked for another way."
  :some_drink    | _ => "I can spare you the {drinking} who drink."
  :looks_again   | _ => "I will look again."
  :time_runs_out | _ => "The rest never see the river."
  :half_is_lost  | _ => "After that, you no longer have half."
}

// What has to happen on the line for those words to be true.
spec fn is_true(aside: Aside, prophecy: Prophecy) -> Bool {
  (start, end) = (prophecy.start, prophecy.nights[prophecy.nights.size - 1])
  match aside {
    :half_arrives => start.arrived < 500 <= end.arrived
    :some_drink => start.arrived < end.arrived
    :looks_again => end.lost == start.lost and not prophecy.nights[0].is_over()
    :time_runs_out => end.nights_passed == 15 and end.arrived == start.arrived
    :half_is_lost => start.lost <= 500 < end.lost
  }
}

// Picks the most telling other thing that happens on the line, if there is one.
fn choose_aside(prophecy: Prophecy) -> Aside? {
  claim if result is some(aside) { is_true(aside, prophecy) }
  claim every aside: Aside {
    if is_true(aside, prophecy) { result is some(chosen) and Int(chosen) <= Int(aside) }
  }

  (start, end) = (prophecy.start, prophecy.end())
  if end.is_won() and not start.is_won() { return :half_arrives }
  if prophecy.drinking() > 0 { return :some_drink }
  if prophecy.fallen() == 0 and not start.is_last_night() { return :looks_again }
  if end.nights_left() == 0 { return :time_runs_out }
  if start.has_half_left() and not end.has_half_left() { return :half_is_lost }
  none
}

// Sets a prophecy that has come due beside what really happened.
pub fn reckon(prophecy: Prophecy, now: Season) -> Text {
  fallen = now.lost - prophecy.start.lost
  said = "{capitalized(in_words(prophecy.nights.size))} nights ago I said {thousands_in_words(prophecy.fallen())}."
  if fallen == prophecy.fallen() { return "{said} Count them." }

  // The remarks look ahead, so they would be untrue once the game has ended.
  corrected = "{said} It was {thousands_in_words(fallen)}."
  if now.is_over() { return corrected }

  remarks = if fallen > prophecy.fallen() { on_more_fallen } else { on_fewer_fallen }
  "{corrected} {remarks[now.nights_passed % remarks.size]}"
}

fn capitalized(word: Str) -> Text { word[..1].upper_ascii() + word[1..] }

pub fn farewell(season: Season) -> Str {
  if season.is_won() { return "They will never know which of us it was. I will." }
  if season.arrived == 0 { return "I only ever made a sound. They did the rest." }
  "Some of them drank. They will tell the calves that thunder means water."
}

// Sets a speech apart, and fits it to an 80-column terminal.
pub fn quoted(speech: Str) -> Text {
  "  " + wrapping.at_spaces("\"{speech}\"", 74.0, word => F64(word.size)).join("\n   ")
}
