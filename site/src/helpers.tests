import ./answers { Answer, Pair }

// The answer that the first pair of stages differs more than the second.
pub fn over(more: (Int, Int), less: (Int, Int)) -> Answer {
  Answer { more: Pair { from: more.0, to: more.1 }, less: Pair { from: less.0, to: less.1 } }
}
