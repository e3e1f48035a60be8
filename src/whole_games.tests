// Plays whole games as a player would, knowing only what's printed, and holds it all to the model.
import ./game { Game }
import ./helpers { final_prompt, hear, unwrapped }
import ./model { Course, Model, Place }
import ./numbers { thousands_in_words }
import ./plains { Plain }
import ./views { in_figures, read_plain, tally_of, view_of }
import ./pages

// One night of a line, as `why` shows it.
data Row { night: Int, storm: Text, rain: Text, fallen: Int, drinking: Int }

// A prophecy's line, and how things stood when it was spoken.
data Heard { start: Model, rows: List<Row> }

fn name(spot: Place) -> Text { "{Char("abcdefghi"[spot.x])}{spot.y + 1}" }

fn speaks_of_another_night(text: Str) -> Bool {
  ["tomorrow", "again", "each night"].any(words => unwrapped(text).contains(words))
}

fn thousands(figures: Str) -> Int {
  (figures.replace(",", "").to_int() else panic("not a number")) / 1000
}

fn read_rows(passage: Str) -> List<Row> {
  passage.lines().filter_map(line => {
    [night, storm, rain, fallen, drinking] = line.words().list() else return none
    Row {
      night: try night.to_int(),
      storm,
      rain,
      fallen: thousands(fallen),
      drinking: thousands(drinking),
    }
  })
}

fn storm_move(state: Model, square: Str) -> Course {
  state.storm.moves().first_where(next => name(next.place) == square)
    else panic("not a storm's move")
}

fn rain_move(state: Model, square: Str) -> Place {
  state.rain.rain_moves().first_where(to => name(to) == square) else panic("not a rain's move")
}

fn Heard.fallen(self) -> Int { @rows.sum(row => row.fallen) }
fn Heard.drinking(self) -> Int { @rows.sum(row => row.drinking) }

// What the storm should say of this line.
fn Heard.speech(self) -> Text {
  when = ["Tonight", "In two nights", "In three nights", "In four nights"][@rows.size - 1]
  drinking = thousands_in_words(@drinking())
  aside = if @start.arrived < 500 <= @start.arrived + @drinking() {
    " And {drinking} drink, and that's your half. I looked for another way."
  } else if @drinking() > 0 {
    " I can spare you the {drinking} who drink."
  } else if @fallen() == 0 and @rows.size > 1 {
    " I will look again."
  } else if @rows.any(row => row.night == 15) {
    " The rest never see the river."
  } else if @start.lost <= 500 < @start.lost + @fallen() {
    " After that, you no longer have half."
  } else {
    ""
  }

  "\"{when}, {thousands_in_words(@fallen())} of these lie down.{aside}\""
}

// How it should begin to own up, four nights later.
fn Heard.reckoning(self, now: Model) -> Text {
  fallen = now.lost - @start.lost
  outcome = if fallen == @fallen() { "Count them." } else { "It was {thousands_in_words(fallen)}." }
  "\"Four nights ago I said {thousands_in_words(@fallen())}. {outcome}"
}

// The line that's shown in full a night later is the same one, and can be played just as it says.
fn Heard.check_revealed(self, revealed: [Row]) {
  expect revealed.map(row => Row { ..row, rain: "?" }) == @rows

  var state = @start
  for row in revealed {
    expect not state.is_over()
    next = state.after(storm_move(state, row.storm), rain_move(state, row.rain))
    expect (row.night, row.fallen, row.drinking)
      == (next.nights, next.lost - state.lost, next.arrived - state.arrived)
    state = next
  }

  expect revealed.size == 4 or state.is_over()
}

// Each herd is told of once, with the step that it took, and all who lay down are counted.
fn check_report(report: Str, before: Model, after: Model) {
  lines = report.lines()[1..].map(line => unwrapped(line))
  expect lines.size == before.herds.size
  for from, size in before.herds {
    to = from.led_by(after.storm.place, after.rain)
    path = if to == from { name(from) } else { "{name(from)} > {name(to)}" }
    expect lines.any(line => line.starts_with("{path} {in_figures(size)} "))
  }

  losses = lines.filter_map(line => (try line.strip_suffix(" lie down")).words().last())
  expect losses.sum(figures => thousands(figures)) == after.lost - before.lost
}

// Plays the moves, and then stays where it is until the game ends. Returns the verdict.
fn play_checked(plain: Plain, moves: Str) -> Text {
  var game = Game(plain), state = Model(plain.opening())
  var page = pages.introduction(game), history = List<Heard>(), played = List<Row>()
  while not state.is_over() {
    why = hear(edit game, "why").split_text("\n\n").map(passage => "{passage}")
    heard = Heard { start: state, rows: read_rows(why[0]) }
    expect unwrapped(why[0])
      .ends_with("in all {in_figures(heard.fallen())} {in_figures(heard.drinking())}")
    expect unwrapped(page).contains(heard.speech())
    if history.last() is some(previous) { previous.check_revealed(read_rows(why[1])) }
    history.push(heard)

    storm = storm_move(state, heard.rows[0].storm)
    expect page.contains("blows {model.compass[storm.bearing / 45]} to {name(storm.place)},")
    expect read_plain(page) == view_of(state, storm)
    expect page.ends_with(hear(edit game, "board"))

    // Nothing promises another night unless the season has one.
    expect speaks_of_another_night(why[0]) == state.has_tomorrow()
    expect state.has_tomorrow() or not speaks_of_another_night(page)

    square = moves.words().get(state.nights) else name(state.rain)
    next = state.after(storm, rain_move(state, square))
    check_report(hear(edit game, "try {square}").cut_text("\n\n").0, state, next)
    page = hear(edit game, square)
    check_report(page.cut_text("\n\n").0, state, next)
    played.push(Row {
      night: next.nights,
      storm: name(storm.place),
      rain: square,
      fallen: next.lost - state.lost,
      drinking: next.arrived - state.arrived,
    })

    state = next

    expect read_rows(hear(edit game, "log")) == played
    expect game.season.is_over() == state.is_over() and page.contains(tally_of(state))
    if history.get(history.size - 4) is some(due) and due.rows.size == 4 {
      expect unwrapped(page).contains(due.reckoning(state))
    } else {
      expect not page.contains("nights ago")
    }
  }

  ending = page.strip_suffix("\n\n{final_prompt}") else panic("no prompt")
  ending.lines().last() else panic("no verdict")
}

test "all that a won game shows and says is what the model plays" {
  set_time_limit(120s)
  expect play_checked(:seronera, "f4 d3 d5 e3 e4 d5 e5 e6 d7 e7")
    == "You win: 679,000 stand in the river."
}

test "all that a lost game shows and says is what the model plays" {
  set_time_limit(120s)
  (plain, moves) = each((Plain.ndutu, ""), (Plain.grumeti, "c3 e2 c3 d3 d5 a5 a2 c1"))
  expect play_checked(plain, moves).starts_with("The dry storm wins")
}
