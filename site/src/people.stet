// Everyone who is saved in this browser, and each change that's made to them.
//
// A slot's key is fixed and these come and go, so they're kept with Storage. Each change reads what
// it needs afresh, since a tab that was asleep has missed what the others saved.
import json
import page
import storage
import ./answer_store
import ./answers { Answer }
import ./cards { Card, KeptRuler }
import ./fit { Fit, answers_in }
import ./offer { Offer }
import ./pacing { Pacing }
import ./roster { Refusal, Roster, answers_key, first_id, ids_among, keys_of }
import ./saved { Saved }
import ./taking_back

pub var roster = read_roster()
pub live all = @roster.people

live other_tabs = storage.watch("", on.outside_change: refresh_everyone())

fn read_roster() -> Roster {
  Roster.of(ids_among(Storage.keys(:local)).map(id => (copy id, Storage.get(:local, id))))
}

pub fn refresh_everyone() {
  @roster = read_roster()
  answer_store.reread_all()
  taking_back.hear(:answers_reread)
}

// Reads nobody else's answers, so that they can't slow judging. Gives false if the player has gone.
fn refresh_player(id: Str) -> Bool {
  @roster = read_roster()
  if @roster.find(id) is none { return false }

  answer_store.reread(id)
  taking_back.hear(:answers_reread)
  true
}

// `shown` is the fit that this tab was showing, which saves working it out again.
pub fn add_answer(id: Str, answer: Answer, shown: Fit) {
  claim before Storage.set(_, key, _) { key == answers_key(id) and Saved.add called }

  // What's offered back is this player's, and is all that was just saved but for this one answer.
  claim before Offer.open(whose, _, kept) {
    whose == id
      and last answer_store.save(_, given) returned _
      and given.answers == kept.answers + [answer]
      and given.damaged == kept.damaged
  }

  // It's only offered back if it fits, when judged against just the answers that it was added to.
  claim before Offer.open(_, _, kept) {
    last Fit.verdict_on(judged, answer) returned :fits
      and answers_in(judged.entries) == kept.answers
  }

  if not refresh_player(id) { return }

  earlier = answer_store.add(id, answer)

  // A tab that was asleep has shown a fit of other answers.
  is_current = shown.entries.map(entry => entry.answer) == earlier.answers
  fit = if is_current { shown } else { Fit.of(earlier.answers) }
  taking_back.make_offer(id, earlier, fit.verdict_on(answer))
}

// Gives false if there was nothing to take back.
pub fn take_back(id: Str) -> Bool {
  claim before Storage.set(_, key, _) { key == answers_key(id) }
  claim never uses Storage.set except [answer_store.save]
  claim before answer_store.save(_, kept) { last Offer.earlier_for(id: id) returned some(kept) }

  refresh_player(id) and taking_back.use_offer(id)
}

pub fn start_over(id: Str) {
  claim before Storage.set(_, key, _) { keys_of(id).has(key) }

  refresh_everyone()
  player = @roster.find(id) else return

  taking_back.hear(:started_over)
  answer_store.erase(id)
  if player.is_damaged() {
    _ = Storage.set(:local, id, json.encode(Card { name: player.name() }))
  }

  refresh_everyone()
}

// Gives the new player's id.
pub fn add_player(typed: Str) -> Text fails Refusal {
  claim never uses Storage.set except [save_new_card]
  claim before save_new_card(_, _) { Roster.name_for returned _ }

  refresh_everyone()
  name = @roster.name_for(none, typed)

  // The first player needs no card while they're alone, but would vanish without one now.
  if @roster.find(first_id) is some(first) { save_new_card(first_id, first.card) }

  id = @roster.next_id(:player, page.uuid())
  save_new_card(id, Card { name })
  id
}

pub fn rename(id: Str, typed: Str) fails Refusal {
  claim before Storage.set(_, key, _) { key == id and Roster.name_for returned _ }

  refresh_everyone()
  player = @roster.find(id) else fail Refusal.gone
  name = @roster.name_for(id, typed)
  save_card(id, Card { ..player.card, name })
}

pub fn keep_friend(typed: Str, sent: Pacing) fails Refusal {
  claim never uses Storage.set except [save_new_card]
  claim before save_new_card(_, _) { Roster.name_for returned _ }

  refresh_everyone()
  name = @roster.name_for(none, typed)
  save_new_card(@roster.next_id(:friend, page.uuid()), Card { name, ruler: KeptRuler.of(sent) })
}

pub fn replace_friend(id: Str, typed: Str, sent: Pacing) fails Refusal {
  claim before Storage.set(_, key, _) { key == id and Roster.name_for returned _ }

  refresh_everyone()
  if @roster.find(id) is none { fail Refusal.gone }
  save_card(id, Card { name: @roster.name_for(id, typed), ruler: KeptRuler.of(sent) })
}

pub fn remove(id: Str) fails Refusal {
  claim before Storage.set(_, key, _) { keys_of(id).has(key) and Roster.can_remove returned true }

  refresh_everyone()
  if not @roster.can_remove(id) { fail Refusal.last_player }

  // The card goes last, or another tab would find answers with no name for a moment.
  for key in keys_of(id) {
    if not Storage.set(:local, key, none) { fail Refusal.unsaved }
  }

  refresh_everyone()
}

// Leaves any card that's already there as it is.
fn save_new_card(id: Str, card: Card) fails Refusal {
  claim before save_card(key, _) { Storage.get(key: key) returned none }
  claim never uses Storage.set except [save_card]

  if Storage.get(:local, id) is none { save_card(id, card) }
}

fn save_card(id: Str, card: Card) fails Refusal {
  claim before Storage.set(_, key, _) { key == id }

  if not Storage.set(:local, id, json.encode(card)) { fail Refusal.unsaved }
  refresh_everyone()
}
