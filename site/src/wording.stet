// How numbers and verdicts are put into words.
import ./fit { Verdict }
import ./stages { ticks_per_stage }

pub fn percent(level: Int) -> Text { "{level / 10}.{level % 10}%" }

pub fn margin(level: Int) -> Text { "±{percent(level)}" }

pub fn verdict(verdict: Verdict) -> Text {
  match verdict {
    :fits => "Fits"
    :reverses(index) => "Contradicts answer {index + 1}"
    :closes_circle => "Contradicts a chain of earlier answers"
    :leaves_no_ruler => "Contradicts earlier answers taken together"
    :defies_ruler => "Contradicts the ruler so far"
  }
}

pub fn stage(tick: Int) -> Text {
  tenths = (tick * 10 + ticks_per_stage / 2) / ticks_per_stage
  "{tenths / 10}.{tenths % 10}"
}

pub table part_state(thousandths: Int) -> Str {
  0         => "not begun"
  1..=349   => "just begun"
  350..=650 => "about half done"
  651..=999 => "nearly done"
  else      => "done"
}
