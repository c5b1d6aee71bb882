// Each player's answers as this tab knows them: what's saved, and what this tab couldn't save.
import json
import ./answers { Answer }
import ./roster { answers_key, old_copies, player_ids_among }
import ./saved { Saved }

// A player's answers that this tab couldn't save, and the stored text that they're to replace.
data Unsaved { text: Text, over: Text? }

// These are by id, and stay as text until they're needed.
var stored = read_stored()
var unsaved = Map<Text, Unsaved>()

fn read_stored() -> Map<Text, Text?> {
  ids = player_ids_among(Storage.keys(:local))
  Map.of(ids, id => (copy id, Storage.get(:local, answers_key(id))))
}

// Unsaved answers are dropped once their player has been removed.
pub fn reread_all() {
  @stored = read_stored()
  @unsaved.retain((id, _) => @stored.has(id))
}

pub fn reread(id: Str) { @stored[id] = Storage.get(:local, answers_key(id)) }

// What storage held when this tab last read or wrote it.
pub fn stored_text(id: Str) -> Text? { try @stored.get(id) }

// The answers that this tab goes by, whether they're saved or not.
pub fn current_text(id: Str) -> Text? {
  if @unsaved.get(id) is some(it) { it.text } else { stored_text(id) }
}

pub fn has_unsaved(id: Str) -> Bool { @unsaved.has(id) }

// Gives what the player had before.
pub fn add(id: Str, answer: Answer) -> Saved {
  earlier = saved.read_or_new(current_text(id))
  var answers = copy earlier
  answers.add(answer)
  save(id, answers)
  earlier
}

pub fn erase(id: Str) {
  _ = @unsaved.swap_remove(id)
  save(id, Saved())
  for key in old_copies(id) { _ = Storage.set(:local, key, none) }
}

// A tab that has fallen behind doesn't write over what another has saved since.
pub fn save(id: Str, answers: Saved) {
  text = json.encode(answers)
  newest = Storage.get(:local, answers_key(id))
  over = if @unsaved.get(id) is some(it) { it.over } else { newest }
  if over == newest and Storage.set(:local, answers_key(id), text) {
    @stored[id] = text
    _ = @unsaved.swap_remove(id)
  } else if saved.read_or_new(newest) == answers {
    // Taking back the only unsaved answer leaves nothing to save.
    _ = @unsaved.swap_remove(id)
  } else {
    @unsaved[id] = Unsaved { text, over }
  }
}
