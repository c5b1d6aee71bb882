// Everyone who is saved in this browser, and each change that's made to them.
//
// A slot's key is fixed and these come and go, so they're kept with Storage. Each change reads what
// it needs afresh, since a tab that was asleep has missed what the others saved.
import json
import page
import storage
import ./answers { Answer }
import ./cards { Card, KeptRuler }
import ./pacing { Pacing }
import ./roster { Refusal, Roster, answers_key, first_id, ids_among, old_copies }
import ./saved { Saved }

// A player's answers that this tab couldn't save, and the stored text that they're to replace.
data Unsaved { text: Text, over: Text? }

pub var all = read_roster()

// These are by id, and stay as text until they're needed.
var stored = read_answers(@all)
var unsaved = Map<Text, Unsaved>()

live other_tabs = storage.watch("", on.outside_change: catch_up())

pub live with_unsaved_changes = @all.players().filter(player => @unsaved.has(player.id))

fn read_roster() -> Roster {
  Roster.of(ids_among(Storage.keys(:local)).map(id => (copy id, Storage.get(:local, id))))
}

fn read_answers(roster: Roster) -> Map<Text, Text?> {
  Map.of(roster.players(), player => (player.id, Storage.get(:local, answers_key(player.id))))
}

pub fn catch_up() {
  roster = read_roster()
  @stored = read_answers(roster)
  @unsaved.retain((id, _) => roster.find(id) is not none)
  @all = roster
}

pub fn answers_text(id: Str) -> Text? {
  if @unsaved.get(id) is some(it) { it.text } else { try @stored.get(id) }
}

pub fn add_answer(id: Str, answer: Answer) {
  @all = read_roster()
  if @all.find(id) is none { return }

  @stored[id] = Storage.get(:local, answers_key(id))
  var answers = saved.read_or_new(answers_text(id))
  answers.add(answer)
  save_answers(id, answers)
}

pub fn start_over(id: Str) {
  catch_up()
  player = @all.find(id) else return

  _ = @unsaved.swap_remove(id)
  save_answers(id, Saved())
  for key in old_copies(id) { _ = Storage.set(:local, key, none) }
  if player.is_damaged() {
    _ = Storage.set(:local, id, json.encode(Card { name: player.name() }))
  }

  catch_up()
}

// A tab that has fallen behind doesn't write over what another has saved since.
fn save_answers(id: Str, answers: Saved) {
  text = json.encode(answers)
  over = if @unsaved.get(id) is some(it) { it.over } else { Storage.get(:local, answers_key(id)) }
  if Storage.set_if_unchanged(:local, answers_key(id), over, text) {
    @stored[id] = text
    _ = @unsaved.swap_remove(id)
  } else {
    @unsaved[id] = Unsaved { text, over }
  }
}

// Gives the new player's id.
pub fn add_player(typed: Str) -> Text fails Refusal {
  catch_up()
  name = @all.name_for(none, typed)

  // The first player needs no card while they're alone, but would vanish without one now.
  if @all.find(first_id) is some(first) and Storage.get(:local, first_id) is none {
    save_new_card(first_id, first.card)
  }

  id = @all.next_id(:player, page.uuid())
  save_new_card(id, Card { name })
  id
}

pub fn rename(id: Str, typed: Str) fails Refusal {
  catch_up()
  player = @all.find(id) else fail Refusal.gone
  name = @all.name_for(id, typed)
  save_card(id, Card { ..player.card, name })
}

pub fn keep_friend(typed: Str, sent: Pacing) fails Refusal {
  catch_up()
  name = @all.name_for(none, typed)
  save_new_card(@all.next_id(:friend, page.uuid()), Card { name, ruler: KeptRuler.of(sent) })
}

pub fn replace_friend(id: Str, typed: Str, sent: Pacing) fails Refusal {
  catch_up()
  if @all.find(id) is none { fail Refusal.gone }
  save_card(id, Card { name: @all.name_for(id, typed), ruler: KeptRuler.of(sent) })
}

pub fn remove(id: Str) fails Refusal {
  catch_up()
  if not @all.can_remove(id) { fail Refusal.last_player }

  // The card goes last, or another tab would find answers with no name for a moment.
  for key in old_copies(id) + [answers_key(id), id] {
    if not Storage.set(:local, key, none) { fail Refusal.unsaved }
  }

  catch_up()
}

fn save_new_card(id: Str, card: Card) fails Refusal {
  if not Storage.set_if_unchanged(:local, id, none, json.encode(card)) { fail Refusal.unsaved }
  catch_up()
}

fn save_card(id: Str, card: Card) fails Refusal {
  if not Storage.set(:local, id, json.encode(card)) { fail Refusal.unsaved }
  catch_up()
}
