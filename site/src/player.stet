// Whose turn it is in this tab, and what follows from their answers.
import ./fit { Fit }
import ./people
import ./questions { Choice, next_question }
import ./saved

pub const answers_in_round = 30

pub var id = Storage.get(:session, "turn") else earliest_id()

// This is none once another tab has removed the player.
pub live person = people.all.players().first_where(it => it.id == @id)

// The name outlasts a removal, so that the page can say who has gone.
pub var name = "This tab's player"

live answers_text = people.answers_text(@id)
live own = saved.read_or_new(@answers_text)

pub live fitted = Fit.of(@own.answers)
pub live question = next_question(@fitted)
pub live answer_count = @own.answers.size
pub live has_damage = not @own.damaged.is_empty() or @person?.is_damaged() == true

task follow_name {
  restart on @person

  if @person is some(person) { @name = person.name() }
}

// If this can't be saved, the turn just won't outlast a reload.
pub task save_turn {
  restart on @id

  _ = Storage.set(:session, "turn", @id)
}

fn earliest_id() -> Text {
  people.all.players().first()?.id else panic("there's always a player")
}

pub fn give_turn(id: Str) {
  people.catch_up()
  if id != @id { people.withdraw_offer() }
  @id = id
}

pub fn give_turn_to_earliest() { give_turn(earliest_id()) }

pub fn choose(choice: Choice) { people.add_answer(@id, @question.answer(choice), @fitted) }
