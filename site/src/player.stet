// The player's answers, which are all that's saved, and what follows from them.
import storage
import ./fit { Fit }
import ./questions { Choice, next_question }
import ./saved { Saved }

pub const answers_in_round = 30

// The slot's own notice of a failed save only comes once, so the page draws `is_unsaved` instead.
live slot = storage.slot("answers", Saved(), from_text: saved.read, shows_notice: false)

pub live fitted = Fit.of(@slot.value.answers)
pub live question = next_question(@fitted)
pub live answer_count = @slot.value.answers.size
pub live has_damage = not @slot.value.damaged.is_empty()
pub live is_unsaved = @slot.has_failed

pub fn choose(choice: Choice) {
  answer = @question.answer(choice)
  @slot.change(it => it.add(answer))
}

pub fn start_over() {
  @slot.set(Saved())

  // A slot keeps copies of texts that it has saved over, and those hold answers too.
  for key in ["answers.replaced", "answers.unread"] { _ = Storage.set(:local, key, none) }
}
