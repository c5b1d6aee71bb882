// Whose turn it is in this tab, and what follows from their answers.
import browser
import page
import ./answer_store
import ./answering
import ./fit { Fit }
import ./people
import ./questions { Choice, next_question }
import ./saved
import ./taking_back

pub const answers_in_round = 30

const unknown_name = "This tab's player"

// What this page last read or wrote of the turn, which it shares with the tab's other pages. It's
// the player's id and a token, which shows that the turn has changed even if it has come back.
var saved_turn = Storage.get(:session, "turn")

pub var id = @saved_turn.map(turn => id_in(turn)) else earliest_id()
pub var is_turn_unsaved = false

// This is none once another tab has removed the player.
pub live person = people.roster.players().first_where(it => it.id == @id)

// The name outlasts a removal, so that the page can say who has gone.
pub var name: Text = unknown_name

live answers_text = answer_store.current_text(@id)
live own = saved.read_or_new(@answers_text)

pub live fitted = Fit.of(@own.answers)
pub live question = next_question(@fitted)
pub live answer_count = @own.answers.size
pub live has_damage = not @own.damaged.is_empty() or @person?.is_damaged() == true

task follow_name {
  restart on @person

  if @person is some(person) { @name = person.name() }
}

// Back and Forward can wake a page as it was left, without loading it again.
task follow_turn {
  if @saved_turn is none { _ = save_turn() }
  window.on_pageshow(_ => take_saved_turn())
}

fn id_in(turn: Str) -> Text { turn.cut_last(' ').0 }

pub fn save_turn() -> Bool {
  turn = "{@id} {page.uuid()}"
  if not Storage.set(:session, "turn", turn) { return false }
  @saved_turn = turn
  true
}

fn take_saved_turn() {
  turn = Storage.get(:session, "turn") else return
  if turn == @saved_turn { return }

  people.refresh_everyone()
  taking_back.hear(:turn_changed)
  @id = id_in(turn)
  @name = @person?.name() else unknown_name
  @saved_turn = turn
  @is_turn_unsaved = false
}

fn earliest_id() -> Text {
  people.roster.players().first()?.id else panic("there's always a player")
}

pub fn give_turn(id: Str) {
  people.refresh_everyone()
  if id == @id { return }

  taking_back.hear(:turn_changed)
  @id = id
  @is_turn_unsaved = not save_turn()
}

pub fn give_turn_to_earliest() { give_turn(earliest_id()) }

pub fn choose(choice: Choice) { answering.add_answer(@id, @question.answer(choice), @fitted) }
