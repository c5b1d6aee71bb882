// Who is saved in this browser, and each change that's made to the roster.
//
// A slot's key is fixed and these come and go, so they're kept with Storage. Each change reads what
// it needs afresh, since a tab that was asleep has missed what the others saved.
import json
import page
import storage
import ./answer_store
import ./cards { Card, KeptRuler }
import ./pacing { Pacing }
import ./roster { Refusal, Roster, first_id, ids_among, keys_of }
import ./taking_back

pub var roster = read_roster()
pub live all = @roster.people

live other_tabs = storage.watch("", on.outside_change: refresh_everyone())

fn read_roster() -> Roster {
  Roster.of(ids_among(Storage.keys(:local)).map(id => (copy id, Storage.get(:local, id))))
}

// Brings this tab up to date with storage.
pub fn refresh_everyone() {
  @roster = read_roster()
  answer_store.reread_all()
  taking_back.hear(:answers_reread)
}

// Reads nobody else's answers, so that they can't slow judging. Gives false if the player has gone.
pub fn refresh_player(id: Str) -> Bool {
  @roster = read_roster()
  if @roster.find(id) is none { return false }

  answer_store.reread(id)
  taking_back.hear(:answers_reread)
  true
}

// Gives the new player's id.
pub fn add_player(typed: Str) -> Text fails Refusal {
  claim never uses Storage.set except [save_new_card]
  claim before save_new_card(_, _) { Roster.name_for returned _ }

  refresh_everyone()
  name = @roster.name_for(none, typed)

  // The first player needs no card while they're alone, but would vanish without one now.
  if @roster.find(first_id) is some(first) { save_new_card(first_id, first.card) }

  id = @roster.next_id(:player, page.uuid())
  save_new_card(id, Card { name })
  id
}

pub fn rename(id: Str, typed: Str) fails Refusal {
  claim before Storage.set(_, key, _) { key == id and Roster.name_for returned _ }

  refresh_everyone()
  player = @roster.find(id) else fail Refusal.gone
  name = @roster.name_for(id, typed)
  save_card(id, Card { ..player.card, name })
}

pub fn keep_friend(typed: Str, sent: Pacing) fails Refusal {
  claim never uses Storage.set except [save_new_card]
  claim before save_new_card(_, _) { Roster.name_for returned _ }

  refresh_everyone()
  name = @roster.name_for(none, typed)
  save_new_card(@roster.next_id(:friend, page.uuid()), Card { name, ruler: KeptRuler.of(sent) })
}

pub fn replace_friend(id: Str, typed: Str, sent: Pacing) fails Refusal {
  claim before Storage.set(_, key, _) { key == id and Roster.name_for returned _ }

  refresh_everyone()
  if @roster.find(id) is none { fail Refusal.gone }
  save_card(id, Card { name: @roster.name_for(id, typed), ruler: KeptRuler.of(sent) })
}

pub fn remove(id: Str) fails Refusal {
  claim before Storage.set(_, key, _) { keys_of(id).has(key) and Roster.can_remove returned true }

  refresh_everyone()
  if not @roster.can_remove(id) { fail Refusal.last_player }

  // The card goes last, or another tab would find answers with no name for a moment.
  for key in keys_of(id) {
    if not Storage.set(:local, key, none) { fail Refusal.unsaved }
  }

  refresh_everyone()
}

// Saves a player's name afresh, without the damaged text that was kept beside it.
pub fn erase_damaged_card(id: Str) {
  if @roster.find(id) is some(player) and player.is_damaged() {
    _ = Storage.set(:local, id, json.encode(Card { name: player.name() }))
  }
}

// Leaves any card that's already there as it is.
fn save_new_card(id: Str, card: Card) fails Refusal {
  claim before save_card(key, _) { Storage.get(key: key) returned none }
  claim never uses Storage.set except [save_card]

  if Storage.get(:local, id) is none { save_card(id, card) }
}

fn save_card(id: Str, card: Card) fails Refusal {
  claim before Storage.set(_, key, _) { key == id }

  if not Storage.set(:local, id, json.encode(card)) { fail Refusal.unsaved }
  refresh_everyone()
}
