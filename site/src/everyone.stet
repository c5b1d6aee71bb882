// Everyone's ruler, for the line-up. Other players' are only worked out while Friend is open.
import router
import ./answer_store
import ./fit { Fit }
import ./line_up { Member }
import ./pacing { Pacing }
import ./people
import ./player
import ./roster { Person }
import ./saved
import ./sharing

// About a quarter of a second's work, after which the page gets to draw and to hear a click.
const answers_between_pauses = 1000

// What was worked out from one text of a player's answers.
data Worked { text: Text?, pacing: Pacing, answer_count: Size, has_damage: Bool }

var worked = Map<Text, Worked>()

live others = people.all.filter(it => it.id != player.id)

// The ruler in the address, if there's a whole one.
pub live linked = sharing.read_link(router.url)

live in_browser = people.all.filter_map(it => member_for(it))
pub live members = line_up.of(@in_browser, @linked)

pub live answers_texts = @others.map(it => (it.id, answer_store.current_text(it.id)))
pub live waiting = @others.filter(it => it.role == :player and current_work(it.id) is none)
pub live damaged = @others.filter(it => it.is_damaged() or current_work(it.id)?.has_damage == true)

fn current_work(id: Str) -> Worked? {
  work = try @worked.get(id)
  if work.text == answer_store.current_text(id) { work } else { none }
}

fn member_for(person: Person) -> Member? {
  if person.role == :friend {
    return Member { id: person.id, source: :kept, pacing: try person.kept_pacing() }
  }

  (pacing, answer_count) = if person.id == player.id {
    (Pacing.yours(player.fitted), player.answer_count)
  } else {
    work = try current_work(person.id)
    (work.pacing, work.answer_count)
  }

  Member { id: person.id, source: :player(answer_count), pacing: pacing.named(person.name()) }
}

pub fn work_out_rulers() {
  @worked.retain((id, _) => people.roster.find(id) is not none)

  var done = 0
  while @waiting.first() is some(person) {
    text = answer_store.current_text(person.id)
    own = saved.read_or_new(text)
    @worked[person.id] = Worked {
      text,
      pacing: Pacing.yours(Fit.of(own.answers)),
      answer_count: own.answers.size,
      has_damage: not own.damaged.is_empty(),
    }

    done += own.answers.size
    if done >= answers_between_pauses {
      await sleep(1ms)
      done = 0
    }
  }
}
