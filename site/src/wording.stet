// How numbers, verdicts and refusals are put into words.
import ./fit { Verdict }
import ./names { longest_name }
import ./roster { Refusal, most_people }
import ./stages { Stage, Tick, ticks_per_stage }

// Fewer stages in a row than this are spelled out.
const fewest_in_range = 4

pub fn percent(level: Int) -> Text { "{level / 10}.{level % 10}%" }

pub fn margin(level: Int) -> Text { "±{percent(level)}" }

pub fn verdict(verdict: Verdict) -> Text {
  match verdict {
    :fits => "Fits"
    :reverses(index) => "Contradicts answer {index + 1}"
    :closes_circle => "Contradicts a chain of earlier answers"
    :leaves_no_ruler => "Contradicts earlier answers taken together"
    :defies_ruler => "Contradicts the ruler so far"
  }
}

pub fn refusal(refusal: Refusal) -> Text {
  match refusal {
    :bad_name(:blank) => "A name needs at least one character, besides spaces."
    :bad_name(:too_long) => "A name can have at most {longest_name} characters."
    :taken(name, :player) => "There's already a player called {name}."
    :taken(name, :friend) => "There's already a kept friend called {name}."
    :full => "This browser already holds {most_people} people. Remove someone to make room."
    :last_player => "The last player can't be removed."
    :gone => "That person was removed in another tab."
    :unsaved => "That couldn't be saved. This browser's storage is full or turned off."
  }
}

pub fn stage(tick: Int) -> Text {
  tenths = tenths_of_stage(tick)
  "{tenths / 10}.{tenths % 10}"
}

// As in "stages 2 to 8, 11 and 12".
pub fn stages(numbers: [Stage]) -> Text {
  var words = List<Text>(), start = 0
  for at, number in numbers {
    if numbers.get(at + 1) == number + 1 { continue }
    run = numbers[start..at + 1]
    if run.size >= fewest_in_range {
      words.push("{run[0]} to {number}")
    } else {
      words.append(run.map(it => "{it}"))
    }

    start = at + 1
  }

  "{if numbers.size == 1 { "stage" } else { "stages" }} {series(words)}"
}

// As in "4, 5 and 6".
pub fn series(words: [Text]) -> Text {
  if words.size < 2 { return words.join("") }
  "{words[..words.size - 1].join(", ")} and {words[words.size - 1]}"
}

fn tenths_of_stage(tick: Int) -> Int { (tick * 10 + ticks_per_stage / 2) / ticks_per_stage }

// Rounding can't put the stage that's given for halfway outside those given for its range.
pub proof fn rounding_keeps_order(earlier: Tick, later: Tick) {
  require earlier <= later
  claim tenths_of_stage(earlier) <= tenths_of_stage(later)
}

pub table part_state(thousandths: Int) -> Str {
  0         => "not begun"
  1..=349   => "just begun"
  350..=650 => "about half done"
  651..=999 => "nearly done"
  else      => "done"
}
