// What it means for answers to be consistent.
import ./answers { Answer }
import ./ruler { Ruler }
import ./stages { last_stage }

// A place for each stage, in their original order. It's a ruler that may be of any length, so that
// nobody is contradicted just because a thousand levels are too few to show what they see.
pub type Spacing { pub readonly places: List<Int> }
  claim @places.size == last_stage + 1
  claim every later in 0..=last_stage {
    every earlier in 0..later { @places[earlier] < @places[later] }
  }

pub fn Spacing.of(places: [Int]) -> Spacing? {
  if places.size != last_stage + 1 { return none }
  for step in 0..last_stage {
    if places[step] >= places[step + 1] { return none }
  }

  Spacing { places }
}

pub fn Spacing.of_ruler(ruler: Ruler) -> Spacing {
  claim result.places == ruler.marks

  Spacing { places: ruler.marks.map(mark => Int(mark)) }
}

// Whether the pair that was chosen is the longer one here.
pub fn Spacing.agrees_with(self, answer: Answer) -> Bool {
  Answer { more, less } = answer
  @places[more.to] - @places[more.from] > @places[less.to] - @places[less.from]
}

pub spec fn are_consistent(answers: [Answer]) -> Bool {
  any spacing: Spacing {
    every answer in answers { spacing.agrees_with(answer) }
  }
}
