import random
import ./helpers { over }
import ./simulated_players { play, random_eye }

fn agreement_of(answers: [Answer]) -> Agreement? {
  var agreement = Agreement()
  for answer in answers { agreement = try agreement.joined_by(answer) }
  agreement
}

fn random_answer(edit rng: random.Rng) -> Answer {
  loop {
    ends = List.filled_by(4, _ => rng.below(last_stage + 1)).sorted()
    if ends[0] == ends[1] or ends[2] == ends[3] { continue }
    answer = over((ends[0], ends[1]), (ends[2], ends[3]))
    return if rng.chance(0.5) { answer } else { answer.reversed() }
  }
}

test "answers can clash by what's left when one pair is taken from another" {
  earlier: List<Answer> = [over((16, 19), (5, 10)), over((0, 6), (16, 20))]
  expect agreement_of(earlier + [over((6, 10), (0, 5))]) is none
  expect agreement_of(earlier + [over((0, 5), (6, 10))]) is not none
  expect agreement_of(earlier + [over((6, 10), (0, 4))]) is not none
}

test "two halves that are each longer make a whole that's longer" {
  halves: List<Answer> = [over((0, 5), (10, 15)), over((5, 10), (15, 20))]
  expect agreement_of(halves + [over((10, 20), (0, 10))]) is none
  expect agreement_of(halves + [over((10, 20), (0, 9))]) is not none
}

test "answers that need more than a thousand levels are still consistent" {
  doubling = List.filled_by(last_stage - 1, i => over((i + 1, i + 2), (0, i + 1)))
  agreement = agreement_of(doubling) else panic("they were refused")
  expect agreement.witness.places[last_stage] > 500_000
}

// A search that went wrong would panic here, since each of its findings is checked.
test "the search settles any answers, and an answer or its opposite can always join" (seed: u16) {
  var rng = random.new(seed), agreement = Agreement()
  for _ in 0..100 {
    answer = random_answer(edit rng)
    agreement = agreement.joined_by(answer)
      else agreement.joined_by(answer.reversed())
      else panic("both were refused")
  }

  expect agreement.answers.size == 100
}

test "a clash has to be made of the answers, with weights that cancel" {
  (yes, no) = (over((0, 4), (6, 10)), over((6, 10), (0, 4)))
  even = [Weighted { answer: yes, weight: 2 }, Weighted { answer: no, weight: 2 }]
  expect is_clash(even, [yes, no])
  expect not is_clash(even, [yes])
  expect not is_clash([even[0], Weighted { answer: no, weight: 1 }], [yes, no])
  expect not is_clash([], [yes, no])
}

// Close calls are the hardest case for the search, which would panic here if it went wrong.
test "long rounds of close calls are settled, and some of them leave no ruler" {
  set_time_limit(120s)
  var rng = random.new(3)
  noise = each(30.0, 100.0, 1_000_000.0)
  fit = play(random_eye(edit rng), noise, 200, edit rng)
  expect fit.entries.any(entry => entry.verdict == :leaves_no_ruler)
}
