import random
import ./fit { Fit }
import ./pacing { Pacing }
import ./ruler { Ruler }
import ./simulated_players { play, random_eye, watching }
import ./stages { Part }

// These are averages over the players. `error` is in levels, and `covered` is the percentage of
// marks whose margin holds the truth.
data Crowd { error: Int, covered: Int, uncertainty: Int, contradictions: F64 }

// Each player has a random eye, unless they all share one.
fn crowd(players: Int, noise: F64, count: Int, shared_eye: Ruler? = none) -> Crowd {
  var rng = random.new(1)
  var error = 0, covered = 0, uncertainty = 0, contradictions = 0
  for _ in 0..players {
    eye = shared_eye else random_eye(edit rng)
    fit = play(eye, noise, count, edit rng)
    uncertainty += fit.uncertainty()
    contradictions += fit.contradictions()
    for stage in 1..last_stage {
      miss = (fit.ruler.marks[stage] - eye.marks[stage]).abs()
      error += miss
      if miss <= fit.margins[stage] { covered += 1 }
    }
  }

  marks = players * (last_stage - 1)
  Crowd {
    error: error / marks,
    covered: 100 * covered / marks,
    uncertainty: uncertainty / players,
    contradictions: F64(contradictions) / F64(players),
  }
}

test "thirty answers find a careful player's ruler, and its margins hold nine marks in ten" {
  set_time_limit(120s)
  expect crowd(30, 50.0, 0).error > 60
  careful = crowd(30, 50.0, 30)
  expect careful.error <= 25
  expect careful.covered >= 90
  expect careful.uncertainty <= 80
}

test "the margins hold nine marks in ten for players who mostly watch the tail" {
  set_time_limit(120s)
  eye = watching([:tail], 10)
  expect eye.marks[7] == 843
  expect crowd(30, 50.0, 30, shared_eye: eye).covered >= 90
}

test "the margins hold nine marks in ten whichever part a player watches, up to ten times over" {
  set_time_limit(120s)
  eye = watching([each(Part.all)], each(2, 5, 10))
  expect crowd(60, 50.0, 30, shared_eye: eye).covered >= 90
}

test "for watchers of two parts far apart the margins hold, but halfway's range often misses" {
  set_time_limit(120s)
  eye = watching([:tail, :spout], 10)
  expect crowd(100, 50.0, 30, shared_eye: eye).covered >= 90

  var rng = random.new(1), misses = 0
  for _ in 0..100 {
    (earliest, latest) = Pacing.yours(play(eye, 50.0, 30, edit rng)).halfway_range()
    if not (earliest <= eye.halfway() <= latest) { misses += 1 }
  }

  expect 25 <= misses <= 40
}

test "a careful player who keeps judging ends with a better ruler than thirty answers gave" {
  var rng = random.new(5)
  eye = random_eye(edit rng)
  long = play(eye, 50.0, 400, edit rng)
  short = Fit.of(long.entries[..30].map(entry => entry.answer))
  expect total_error(long, eye) < total_error(short, eye)
}

fn total_error(fit: Fit, eye: Ruler) -> Int {
  List.filled_by(last_stage, stage => (fit.ruler.marks[stage] - eye.marks[stage]).abs()).sum()
}

test "however long players go on, their rulers are better than at thirty, and no less certain" {
  set_time_limit(120s)
  noise = each(25.0, 50.0, 80.0)
  (short, longer) = (crowd(12, noise, 30), crowd(12, noise, each(100, 200, 400)))
  expect longer.error < short.error
  expect longer.uncertainty <= short.uncertainty
  expect longer.covered >= 90
}

test "guessing is caught, and gets much wider margins" {
  set_time_limit(120s)
  guessing = crowd(20, 1_000_000.0, 30)
  expect guessing.contradictions >= 6.0
  expect guessing.uncertainty >= 85
}

test "however long they go on, guessers are half again as uncertain as careful players" {
  set_time_limit(120s)
  count = each(30, 100, 400)
  expect 2 * crowd(12, 1_000_000.0, count).uncertainty >= 3 * crowd(12, 50.0, count).uncertainty
}
