// The screen that lines everyone up, compares any two, and swaps links.
import router
import ./choosers
import ./compare { Comparison }
import ./everyone
import ./keep_ruler { KeepRuler }
import ./line_up_panel { LineUpPanel }
import ./player
import ./receive_ruler { ReceiveRuler }
import ./send_ruler { SendRuler }
import ./wording

pub view Friend(on.judge) {
  task work_out_rulers {
    restart on everyone.answers_texts

    await everyone.work_out_rulers()
  }

  if not everyone.damaged.is_empty() {
    <p class="alert warning">
      "Some of what was saved for {wording.series(everyone.damaged.map(it => it.card.name))} "
      "couldn't be read. That's set aside, and the line-up shows what could."
    </p>
  }
  if player.answer_count == 0 {
    <div class="plate heading">
      <p>"You have no ruler yet. Judge a few pairs to join the line-up."</p>
      <button class="primary" on.click={on.judge()}>"Start judging"</button>
    </div>
  }
  <LineUpPanel/>
  if everyone.linked is some(sent) { <KeepRuler key={router.url} sent={sent}/> }
  if choosers.first is some(first) and choosers.second is some(second) {
    <Comparison first={first} second={second}/>
  }
  <div class="halves">
    if player.answer_count > 0 { <SendRuler/> }
    <ReceiveRuler/>
  </div>
}
