// Searches for places for the stages that agree with a list of answers. It only proposes, and
// agreement.stet checks what it finds.
//
// Each step between stages, and each answer, is a demand that some length be at least 1. This is
// the dual simplex method: it keeps one demand exactly met for each step, and swaps in a demand
// that's broken until none is. It always takes the lowest numbered choice, so it can't go round in
// circles (Bland's rule). Its numbers are whole, and each is a small sum of determinants that are
// below 6^10 (Hadamard's bound), so nothing is rounded and nothing overflows.
import ./answers { Answer }
import ./stages { last_stage }

// The steps' demands are numbered first, and then the answers'. Adding `edges[i]` to the places
// adds `scale` to the length that demand `tight[i]` is about, and leaves the other tight ones
// alone.
pub type Simplex { tight: List<Int>, edges: List<List<Int>>, scale: Int }

pub data Weighted { answer: Answer, weight: Int }

// A clash is some answers whose weighted chosen pairs fit inside the pairs that they passed over.
pub type Proposal = places(List<Int>) | clash(List<Weighted>)

pub fn Simplex.new() -> Simplex {
  edges = List.filled_by(last_stage, step => {
    List.filled_by(last_stage + 1, stage => if stage > step { 1 } else { 0 })
  })

  Simplex { tight: List.filled_by(last_stage, step => step), edges, scale: 1 }
}

// This carries on from the last search, so `answers` has to begin with that one's answers.
pub fn Simplex.search(edit self, answers: [Answer]) -> Proposal {
  loop {
    places = List.filled_by(last_stage + 1, stage => @edges.sum(edge => edge[stage]))
    lengths = List.filled_by(last_stage + answers.size, demand => length(demand, answers, places))
    broken = lengths.find_where(it => it < @scale) else return :places(places)
    rates = @edges.map(edge => length(broken, answers, edge))
    slot = @first_helpful_slot(rates) else return :clash(@clash(broken, rates, answers))
    @swap_in(broken, slot, rates)
  }
}

fn length(demand: Int, answers: [Answer], places: [Int]) -> Int {
  if demand < last_stage { return places[demand + 1] - places[demand] }
  Answer { more, less } = answers[demand - last_stage]
  (places[more.to] - places[more.from]) - (places[less.to] - places[less.from])
}

fn Simplex.first_helpful_slot(self, rates: [Int]) -> Int? {
  List
    .filled_by(last_stage, slot => slot)
    .filter(slot => rates[slot] > 0)
    .min_by(slot => @tight[slot])
}

fn Simplex.swap_in(edit self, broken: Int, slot: Int, rates: [Int]) {
  pivot = copy @edges[slot]
  for other in 0..last_stage {
    if other == slot { continue }
    edit edge = @edges[other]
    for stage in 0..=last_stage {
      edge[stage] = (rates[slot] * edge[stage] - rates[other] * pivot[stage]) / @scale
    }
  }

  @tight[slot] = broken
  @scale = rates[slot]
}

// No edge helps the broken demand, so it clashes with the tight ones whose edges would hurt it.
fn Simplex.clash(self, broken: Int, rates: [Int], answers: [Answer]) -> List<Weighted> {
  weights = [(broken, @scale)] + List.filled_by(last_stage, slot => (@tight[slot], -rates[slot]))
  weights
    .filter(((demand, weight)) => demand >= last_stage and weight > 0)
    .map(((demand, weight)) => Weighted { answer: answers[demand - last_stage], weight })
}
