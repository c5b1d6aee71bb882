// The screen that asks the questions.
import widgets/shortcuts
import ./answers { Pair }
import ./creature { Creature }
import ./player { answers_in_round }
import ./questions { Choice }
import ./stages { ticks_per_stage }
import ./steaming_ruler { SteamingRuler }
import ./wording

pub view Judge(on.choose: Choice) {
  <header class="heading">
    <h2>"Which pair looks more different?"</h2>
    <Progress/>
  </header>
  <div class="halves">
    <PairButton pair={player.question.first} number={1} keys="1" on.pick={on.choose(:first)}/>
    <PairButton pair={player.question.second} number={2} keys="2" on.pick={on.choose(:second)}/>
  </div>
  <Feedback/>
  <section class="plate">
    <header class="heading">
      <h3>"Your ruler so far"</h3>
      <p>
        "Uncertainty "
        <strong id="uncertainty">{wording.margin(player.fitted.uncertainty())}</strong>
      </p>
    </header>
    <SteamingRuler
      fit={player.fitted}
      asking_at={player.question.least_certain_stage(player.fitted)}
    />
    <p class="caption">
      "Each mark is a stage, and a wide gap is a big change to you. Steam is doubt. "
      "The stage with the most, in red, is always one of the four shapes above."
    </p>
  </section>
}

view Progress() {
  <p class="progress">
    if player.answer_count < answers_in_round {
      <span>"Question {player.answer_count + 1} of {answers_in_round}"</span>
      <progress
        aria-label="Questions answered"
        max={answers_in_round}
        value={player.answer_count}
      ></progress>
    } else {
      <span>"Question {player.answer_count + 1}. Stop whenever you like."</span>
    }
  </p>
}

view PairButton(pair: Pair, number: Int, keys: shortcuts.Keys, on.pick) {
  <button class="plain plate pair" aria-label="Pair {number} differs more" on.click={on.pick()}>
    <span class="shapes" key={player.answer_count}>
      <Creature tick={pair.from * ticks_per_stage}/>
      <Creature tick={pair.to * ticks_per_stage}/>
    </span>
    <span class="prompt">
      "These two " <span class="wide-only"><shortcuts.KeyCaps keys={keys}/></span>
    </span>
  </button>
}

view Feedback() {
  <p class="feedback" role="status">
    if player.fitted.entries.last() is some(entry) and entry.verdict != :fits {
      <strong>
        "{wording.verdict(entry.verdict)}. It's kept, and the uncertainty has widened."
      </strong>
    } else {
      "There's no right answer. If it's close, go with your first impression."
    }
  </p>
}
