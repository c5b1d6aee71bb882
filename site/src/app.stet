import widgets/dialog
import widgets/shortcuts { Command }
import widgets/tabs
import widgets/toasts
import ./answer_store
import ./answering
import ./creature { Creature }
import ./friend { Friend }
import ./history { History }
import ./judge { Judge }
import ./offer { Offer }
import ./people
import ./player
import ./questions { Choice }
import ./receive_ruler { Invitation }
import ./results { Results }
import ./taking_back
import ./turn_bar { TurnBar }
import ./wording

// On every screen, these are the only ways in which what's saved can change. Claims on each of them
// say which keys it may touch.
claim never uses Storage.set except [
  answering.add_answer,
  answering.take_back,
  answering.start_over,
  people.add_player,
  people.rename,
  people.keep_friend,
  people.replace_friend,
  people.remove,
  player.save_turn,
  taking_back.changed_key,  // This only reads, but any use of a StorageEvent counts as a write.
]

claim before Storage.set_if_unchanged(_, _, _, _) { false }
claim before answering.start_over(_) { dialog.confirm returned true }
claim before people.replace_friend(_, _, _) { dialog.confirm returned true }
claim before people.remove(_) { dialog.confirm returned true }

// Only answering makes an offer to take back, and `add_answer` claims that the answer fits.
claim never uses Offer.open except [answering.add_answer]

// This is the usual limit on a system's double click, and the one that Stet's own controls use.
const double_click_time = 500ms

type Move = choose(Choice) | take_back

const judge_keys: List<Command<Move>> = [
  Command { id: Move.choose(:first), label: "Pair 1 differs more", keys: "1" },
  Command { id: Move.choose(:second), label: "Pair 2 differs more", keys: "2" },
  Command { id: Move.take_back, label: "Take back", keys: "u" },
  Command { id: Move.take_back, label: "Take back", keys: "shift+u" },
]

table Screen | label: Str {
  judge      | "Judge"
  halfway    | "Halfway"
  friend     | "Friend"
  answers    | "Answers"
}

var screen = Screen.judge
var listener = shortcuts.Listener()

fn show(chosen: Screen) {
  @screen = chosen
  Window.scroll_to("masthead")
}

// The pause keeps a double click from answering a question that hasn't been seen.
action choose(choice: Choice) {
  skip if running

  player.choose(choice)
  if player.answer_count == player.answers_in_round { show(:halfway) }
  await sleep(double_click_time)
}

// The question that comes back has been seen, so it can be answered without the pause.
fn take_back() {
  if answering.take_back(player.id) { choose.stop() }
}

fn press_key(event: KeyEvent) {
  if event.repeat or @screen != :judge { return }
  move = @listener.press(event, judge_keys) else return
  match move {
    :choose(choice) => choose(choice)
    :take_back => take_back()
  }
}

view Page() {
  <main class="light" on.keydown={press_key(event)}>
    <header id="masthead" class="masthead">
      <h1>"Halfway to a Kettle"</h1>
      <p>
        "In an old Japanese tale, a tanuki turns into a teakettle. When is it halfway there? That depends on who's looking."
      </p>
    </header>
    <TurnBar/>
    <tabs.Tabs
      id="screens"
      aria-label="Screens"
      items={Screen.all}
      selected={@screen}
      on.select={@screen = value}
    >
      view label(tab) { {tab.label} }
    </tabs.Tabs>
    <tabs.Panel id="screens" class="screen">
      <StorageWarnings/>
      match @screen {
        _ if player.person is none => <Removed/>
        :judge => {
          <Invitation/>
          <Judge on.choose={choose(value)} on.take_back={take_back()}/>
        }
        :friend => <Friend on.judge={show(:judge)}/>
        // Start over is there, and damaged text can be erased even if it held no whole answer.
        :answers if player.has_damage => <History key={player.id}/>
        _ if player.answer_count == 0 => <NothingYet/>
        :halfway => <Results on.compare={show(:friend)} on.refine={show(:judge)}/>
        :answers => <History key={player.id}/>
      }
    </tabs.Panel>
    <toasts.ToastList/>
    <dialog.ConfirmDialog/>
  </main>
}

view StorageWarnings() {
  live unsaved = people.all.filter(it => answer_store.has_unsaved(it.id))

  if not @unsaved.is_empty() {
    names = wording.series(@unsaved.map(it => it.card.name))
    <p class="alert warning" role="alert">
      "The latest changes for {names} couldn't be saved in this browser. "
      "They'll be lost if you close or reload this tab."
    </p>
  }
  if player.is_turn_unsaved {
    <p class="alert warning" role="alert">
      "This change of turn couldn't be saved. Check whose turn it is after Back, Forward or a reload."
    </p>
  }
  if player.has_damage {
    <p class="alert warning">
      "Some of what was saved here couldn't be read. That's set aside until you start over, "
      "and your ruler is made from the answers that could."
    </p>
  }
}

view Removed() {
  <section class="plate nothing-yet" role="alert">
    <h2>"{player.name} was removed in another tab"</h2>
    <p>"Choose a player above, or add one, to go on."</p>
  </section>
}

view NothingYet() {
  <section class="plate nothing-yet">
    <div style.width="14rem"><Creature tick={0}/></div>
    <h2>"Still all tanuki"</h2>
    <p>"Your ruler is made from your answers, and there are none yet."</p>
    <button class="primary" on.click={show(:judge)}>"Start judging"</button>
  </section>
}
