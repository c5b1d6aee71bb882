// How numbers and verdicts are put into words.
import ./fit { Verdict }

pub fn percent(level: Int) -> Text { "{level / 10}.{level % 10}%" }

pub fn margin(level: Int) -> Text { "±{percent(level)}" }

pub fn verdict(verdict: Verdict) -> Text {
  match verdict {
    :fits => "Fits"
    :reverses(index) => "Contradicts answer {index + 1}"
    :closes_circle => "Contradicts a chain of earlier answers"
    :defies_ruler => "Contradicts the ruler so far"
  }
}
