// The screen that lists every answer, and what it did to the uncertainty.
import fields
import extra/data_table
import widgets/dialog
import ./answering
import ./answers { Pair }
import ./creature { Creature }
import ./fit { Entry }
import ./player
import ./stages { ticks_per_stage }
import ./wording

pub data Row { number: Int, verdict: Text, uncertainty: Int }
pub Row is fields.Fields

fn rows_of(entries: [Entry]) -> List<Row> {
  List.filled_by(entries.size, i => Row {
    number: i + 1,
    verdict: wording.verdict(entries[i].verdict),
    uncertainty: entries[i].uncertainty,
  })
}

action ask_to_start_over() {
  skip if running

  id = player.id
  title = "Start over as {player.name}?"
  detail = "All of {player.name}'s answers will be erased from this browser, and nobody else's."
  if await dialog.confirm(title, detail: detail, accept: "Erase", is_destructive: true) {
    answering.start_over(id)
  }
}

pub view History() {
  live columns = [
    data_table.column("number", "Answer"),
    data_table.column("more", "More different", sortable: false, has_data: false),
    data_table.column("less", "Less different", sortable: false, has_data: false),
    data_table.column("verdict", "Against the earlier ones"),
    data_table.column("uncertainty", "Uncertainty after", numeric: true),
  ]
  live table = data_table.table(rows_of(player.fitted.entries), row => "{row.number}", @columns)

  <section class="plate">
    <header class="heading">
      <h2>"Every answer is kept"</h2>
      <button on.click={ask_to_start_over()}>"Start over"</button>
    </header>
    <data_table.Table table={@table} label="Your answers" class="answers" cards={false}>
      view cell(row, field) { <Cell row={row} field={field}/> }
    </data_table.Table>
    <data_table.Footer table={@table}/>
  </section>
}

view Cell(row: Row, field: Str) {
  entry = player.fitted.entries.get(row.number - 1) else return

  match field {
    "more" => <Thumbnails pair={entry.answer.more}/>
    "less" => <Thumbnails pair={entry.answer.less}/>
    "verdict" => <span class="verdict" class.danger={entry.verdict != :fits}>{row.verdict}</span>
    "uncertainty" => <span class="after">{wording.margin(row.uncertainty)}</span>
    else => "{row.number}"
  }
}

view Thumbnails(pair: Pair) {
  <span class="thumbnails" role="img" aria-label="Stages {pair.from} and {pair.to}">
    <Creature tick={pair.from * ticks_per_stage}/>
    <Creature tick={pair.to * ticks_per_stage}/>
  </span>
}
