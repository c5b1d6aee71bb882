import site
import widgets/shortcuts { Command }
import ./judge { Judge }
import ./player
import ./questions { Choice }

const config = site.Config { base: "./" }

const choice_keys: List<Command<Choice>> = [
  Command { id: Choice.first, label: "Pair 1 differs more", keys: "1" },
  Command { id: Choice.second, label: "Pair 2 differs more", keys: "2" },
]

var listener = shortcuts.Listener()

// The pause keeps a double click from answering a question that hasn't been seen.
action choose(choice: Choice) {
  skip if running

  player.choose(choice)
  await sleep(350ms)
}

fn press_key(event: KeyEvent) {
  if event.repeat { return }
  if @listener.press(event, choice_keys) is some(choice) { choose(choice) }
}

view Page() {
  <main class="light" on.keydown={press_key(event)}>
    <header class="masthead">
      <h1>"Halfway to a Kettle"</h1>
      <p>
        "In an old Japanese tale, a tanuki turns into a teakettle. When is it halfway there? That depends on who's looking."
      </p>
    </header>
    <div class="screen"><Judge on.choose={choose(value)}/></div>
  </main>
}
