// The player's answers, which are all that's saved, and what follows from them.
import json { Json }
import storage
import ./answers { Answer }
import ./fit { Fit }
import ./questions { Choice, next_question }

pub const answers_in_round = 30

data Saved { answers: List<Answer> = [] }
Saved is Json

live saved = storage.slot("answers", Saved {})

pub live fitted = Fit.of(@saved.value.answers)
pub live question = next_question(@fitted)
pub live answer_count = @saved.value.answers.size

pub fn choose(choice: Choice) {
  answer = @question.answer(choice)
  @saved.change(it => it.answers.push(answer))
}

pub fn start_over() { @saved.set(Saved {}) }
