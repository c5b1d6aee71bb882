// A pacing is a ruler with someone's name on it, ready to be drawn beside another.
import ./fit { Fit }
import ./ruler { Ruler, full_length }
import ./stages { Tick, last_stage }

pub table Tint | color: Literal {
  you          | "var(--you)"
  friend       | "var(--friend)"
  plain        | "var(--plain)"
}

pub data Pacing { name: Text, tint: Tint, ruler: Ruler, margins: List<Int> }

pub fn Pacing.yours(fit: Fit) -> Pacing {
  Pacing { name: "You", tint: :you, ruler: fit.ruler, margins: fit.margins }
}

pub fn Pacing.original() -> Pacing {
  Pacing {
    name: "Original timing",
    tint: :plain,
    ruler: Ruler.even(),
    margins: List.filled(last_stage + 1, 0),
  }
}

pub fn Pacing.uncertainty(self) -> Int { @margins.max() else 0 }

// The earliest and the latest shape that could be halfway, given the uncertainty.
pub fn Pacing.halfway_range(self) -> (Tick, Tick) {
  half = full_length / 2
  reach = @uncertainty().clamp(0, half)
  (@ruler.tick_at(half - reach), @ruler.tick_at(half + reach))
}

pub type Order = sooner | too_close | later

// Two halfways are only called different if their ranges don't meet.
pub fn Pacing.halfway_against(self, other: Pacing) -> Order {
  own = @halfway_range()
  others = other.halfway_range()
  if own.1 < others.0 { :sooner } else if others.1 < own.0 { :later } else { :too_close }
}

// A made-up friend from the tale, who hardly notices a change until the face goes.
pub fn Pacing.tinker() -> Pacing {
  ruler = Ruler(List.filled_by(last_stage + 1, stage => 10 * stage + 2 * stage * stage))
  Pacing { ..Pacing.original(), name: "The tinker", tint: :friend, ruler }
}
