// A pacing is a ruler with someone's name on it, ready to be drawn beside another.
import ./fit { Fit }
import ./ruler { Level, Ruler, full_length, retiming_moves_forward }
import ./stages { Tick, last_stage }

pub table Tint | color: Literal {
  you          | "var(--you)"
  friend       | "var(--friend)"
  other_friend | "var(--other-friend)"
  plain        | "var(--plain)"
}

pub data Pacing { name: Text, tint: Tint, ruler: Ruler, margins: List<Int> }
  where margins.size == last_stage + 1

pub fn Pacing.yours(fit: Fit) -> Pacing {
  claim result.ruler == fit.ruler and result.uncertainty() == fit.uncertainty()

  Pacing { name: "You", tint: :you, ruler: fit.ruler, margins: fit.margins }
}

pub fn Pacing.original() -> Pacing {
  Pacing {
    name: "Original timing",
    tint: :plain,
    ruler: Ruler.even(),
    margins: List.filled(last_stage + 1, 0),
  }
}

pub fn Pacing.named(self, name: Str) -> Pacing { Pacing { ..self, name } }

pub fn Pacing.uncertainty(self) -> Int { @margins.max() else 0 }

// The earliest and the latest shape that could be halfway, given the uncertainty.
pub fn Pacing.halfway_range(self) -> (Tick, Tick) {
  claim result.0 <= @ruler.halfway() <= result.1

  // It holds just the shapes whose level is within the uncertainty of the middle.
  claim if @uncertainty() >= 0 {
    every level: Level {
      (result.0 <= @ruler.tick_at(level) <= result.1)
        == ((level - full_length / 2).abs() <= @uncertainty())
    }
  }

  half = full_length / 2
  reach = @uncertainty().clamp(0, half)
  prove every lower: Level, higher: Level {
    if lower < higher { @ruler.tick_at(lower) < @ruler.tick_at(higher) }
  } by {
    retiming_moves_forward(@ruler, lower, higher)
  }

  (@ruler.tick_at(half - reach), @ruler.tick_at(half + reach))
}

spec fn Pacing.could_be_halfway(self, tick: Tick) -> Bool {
  @halfway_range().0 <= tick <= @halfway_range().1
}

pub type Order = sooner | too_close | later

// What one friend is told is what the other is told, seen from the other side.
pub spec fn Order.agrees_with(self, other: Order) -> Bool {
  (self, other) is (:sooner, :later) | (:too_close, :too_close) | (:later, :sooner)
}

// Two halfways are only called different if their ranges don't meet.
pub fn Pacing.halfway_against(self, other: Pacing) -> Order {
  claim (result == :too_close)
    == any tick: Tick { @could_be_halfway(tick) and other.could_be_halfway(tick) }
  claim if result == :sooner { @ruler.halfway() < other.ruler.halfway() }
  claim if result == :later { @ruler.halfway() > other.ruler.halfway() }

  own = @halfway_range()
  others = other.halfway_range()
  if own.1 < others.0 { :sooner } else if others.1 < own.0 { :later } else { :too_close }
}

pub proof fn orders_agree(one: Pacing, other: Pacing) {
  claim one.halfway_against(other).agrees_with(other.halfway_against(one))
}

// A made-up friend from the tale, who hardly notices a change until the face goes.
pub fn Pacing.tinker() -> Pacing {
  ruler = Ruler(List.filled_by(last_stage + 1, stage => 10 * stage + 2 * stage * stage))
  Pacing { ..Pacing.original(), name: "The tinker", tint: :friend, ruler }
}
