// The three things that a player can do to their answers. Each starts from what's in storage now.
import ./answer_store
import ./answers { Answer }
import ./fit { Fit, Verdict, answers_in }
import ./offer { Offer }
import ./people
import ./roster { answers_key, keys_of }
import ./saved { Saved }
import ./taking_back

// `shown` is the fit that this tab was showing, which saves working it out again.
pub fn add_answer(id: Str, answer: Answer, shown: Fit) {
  claim before Storage.set(_, key, _) { key == answers_key(id) and Saved.add called }

  // What's offered back is this player's, and is all that was just saved but for this one answer.
  claim before Offer.open(whose, _, kept) {
    whose == id
      and last answer_store.save(_, given) returned _
      and given.answers == kept.answers + [answer]
      and given.damaged == kept.damaged
  }

  // It's only offered back if it fits, when judged against just the answers that it was added to.
  claim before Offer.open(_, _, kept) {
    last Fit.verdict_on(judged, answer) returned :fits
      and answers_in(judged.entries) == kept.answers
  }

  if not people.refresh_player(id) { return }

  earlier = answer_store.add(id, answer)
  taking_back.make_offer(id, earlier, verdict_after(earlier.answers, answer, shown))
}

fn verdict_after(earlier: [Answer], answer: Answer, shown: Fit) -> Verdict {
  // A tab that was asleep has shown a fit of other answers.
  is_current = shown.entries.map(entry => entry.answer) == earlier
  if is_current { shown.verdict_on(answer) } else { Fit.of(earlier).verdict_on(answer) }
}

// Gives false if there was nothing to take back.
pub fn take_back(id: Str) -> Bool {
  claim before Storage.set(_, key, _) { key == answers_key(id) }
  claim never uses Storage.set except [answer_store.save]
  claim before answer_store.save(_, kept) { last Offer.earlier_for(id: id) returned some(kept) }

  people.refresh_player(id) and taking_back.use_offer(id)
}

pub fn start_over(id: Str) {
  claim before Storage.set(_, key, _) { keys_of(id).has(key) }

  people.refresh_everyone()
  if people.roster.find(id) is none { return }

  taking_back.hear(:started_over)
  answer_store.erase(id)
  people.erase_damaged_card(id)
  people.refresh_everyone()
}
