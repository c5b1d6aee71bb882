import json
import ./answers { Answer, Pair }
import ./cards { Card }
import ./pacing { Pacing }
import ./roster { Roster }
import ./ruler { Ruler }

// The answer that the first pair of stages differs more than the second.
pub fn over(more: (Int, Int), less: (Int, Int)) -> Answer {
  Answer { more: Pair { from: more.0, to: more.1 }, less: Pair { from: less.0, to: less.1 } }
}

// Answers as the first version saved them. It's spelled out, so that it doesn't follow the page.
pub fn saved_text(answers: [Answer]) -> Text { saved_text_of(answers.map(it => json.encode(it))) }

// Any of the items may be damaged.
pub fn saved_text_of(items: [Text]) -> Text { "\{\"answers\":[{items.join(",")}]}" }

// Two friends whose halfways are both stage 10, though their rulers part before it.
pub fn cy() -> Pacing { friend("Cy", List.filled_by(21, stage => 50 * stage), 40) }

pub fn di(margin: Int = 50) -> Pacing {
  early: List<Int> = [0, 80, 160, 240, 320, 400, 420, 440, 460, 480, 500]
  friend("Di", early + List.filled_by(10, step => 550 + 50 * step), margin)
}

// Cy's even ruler, under another name.
pub fn even_di() -> Pacing { cy().named("Di") }

fn friend(name: Str, marks: [Int], margin: Int) -> Pacing {
  margins = List.filled_by(21, stage => if 0 < stage < 20 { margin } else { 0 })
  Pacing { name, tint: :friend, ruler: Ruler(marks), margins }
}

pub fn card_text(name: Str) -> Text? { json.encode(Card { name }) }

pub fn roster_of(names: [Str]) -> Roster {
  Roster.of(List.filled_by(names.size, i => ("player/{i + 1}/x", card_text(names[i]))))
}

pub fn names_in(roster: Roster) -> List<Text> { roster.people.map(person => person.card.name) }
