// The screen that asks the questions.
import icons { Icon }
import widgets/shortcuts
import ./answers { Pair }
import ./creature { Creature }
import ./player { answers_in_round }
import ./questions { Choice }
import ./stages { ticks_per_stage }
import ./steaming_ruler { SteamingRuler }
import ./taking_back
import ./wording

pub view Judge(on.choose: Choice, on.take_back) {
  <header class="heading">
    <h2>"Which pair looks more different?"</h2>
    <Progress/>
  </header>
  <div class="halves">
    <PairButton pair={player.question.first} number={1} keys="1" on.pick={on.choose(:first)}/>
    <PairButton pair={player.question.second} number={2} keys="2" on.pick={on.choose(:second)}/>
  </div>
  <div class="halves"><TakeBack on.take_back={on.take_back()}/> <Feedback/></div>
  <section class="plate">
    <header class="heading">
      <h3>"Your ruler so far"</h3>
      <p>
        "Uncertainty "
        <strong id="uncertainty">{wording.margin(player.fitted.uncertainty())}</strong>
      </p>
    </header>
    <SteamingRuler
      fit={player.fitted}
      asking_at={player.question.least_certain_stage(player.fitted)}
    />
    <p class="caption">
      "Each mark is a stage, and a wide gap is a big change to you. Steam is doubt. "
      "The stage with the most, in red, is always one of the four shapes above."
    </p>
  </section>
}

view Progress() {
  <p class="progress">
    if player.answer_count < answers_in_round {
      <span>"Question {player.answer_count + 1} of {answers_in_round}"</span>
      <progress
        aria-label="Questions answered"
        max={answers_in_round}
        value={player.answer_count}
      ></progress>
    } else {
      <span>"Question {player.answer_count + 1}. Stop whenever you like."</span>
    }
  </p>
}

view PairButton(pair: Pair, number: Int, keys: shortcuts.Keys, on.pick) {
  <button class="plain plate pair" aria-label="Pair {number} differs more" on.click={on.pick()}>
    <span class="shapes" key={player.answer_count}>
      <Creature tick={pair.from * ticks_per_stage}/>
      <Creature tick={pair.to * ticks_per_stage}/>
    </span>
    <span class="prompt">
      "These two " <span class="wide-only"><shortcuts.KeyCaps keys={keys}/></span>
    </span>
  </button>
}

view TakeBack(on.take_back) {
  live obstacle: Text? = match taking_back.offer?.status {
    some(:open(_)) => none
    some(:contradiction) => "A contradiction can't be taken back."
    some(:used) => "Only one answer can be taken back."
    some(:overtaken) => "Another tab changed your answers."
    none if player.answer_count == 0 => "There's no answer to take back."
    none => "No answer was just given in this tab."
  }

  <div class="take-back">
    <button
      aria-label="Take back"
      aria-describedby="obstacle"
      disabled={@obstacle is not none}
      on.click={on.take_back()}
    >
      <Icon name={icons.undo_2}/> "Take back"
      <span class="wide-only"><shortcuts.KeyCaps keys="u"/></span>
    </button>
    <p id="obstacle" class="caption">{@obstacle else ""}</p>
  </div>
}

view Feedback() {
  <p class="feedback" role="status">
    if taking_back.offer?.status is some(:used) {
      <strong>"Answer {player.answer_count + 1} was taken back."</strong>
    } else if player.fitted.entries.last() is some(entry) and entry.verdict != :fits {
      <strong>
        "{wording.verdict(entry.verdict)}. It's kept, and the uncertainty has widened."
      </strong>
    } else {
      "There's no right answer. If it's close, go with your first impression."
    }
  </p>
}
