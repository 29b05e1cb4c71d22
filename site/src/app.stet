import site
import widgets/dialog
import widgets/tabs
import widgets/toasts
import ./fingers
import ./keys
import ./play
import ./review
import ./saving
import ./speaker { BrowserSpeaker, Speaker }
import ./views/controls { Controls }
import ./views/look_back { LookBackDialog }
import ./views/practice_bar { PracticeBar }
import ./views/queues { Queues }
import ./views/result { Announcement, TurnResult }
import ./views/rhyme_sheet { RhymeSheet }
import ./views/scene { Scene }
import ./views/scorecard { Scorecard }
import ./views/top_bar { TopBar }

const config = site.Config { wasm: ["site/src/fast_par"] }

with Speaker = BrowserSpeaker {}

view Page() {
  <div class="page light" on.keydown={keys.press(event)} on.mount={fingers.watch()}>
    <TopBar/>
    if review.practice is not none { <PracticeBar/> }
    <tabs.Panel id="mode">
      <main>
        <Scorecard/>
        if review.practice is none {
          <Yard key={(saving.saved.seed, saving.game.current)}/>
        } else {
          <Yard/>
        }
        <RhymeSheet/>
      </main>
    </tabs.Panel>
    if review.look_back is some(look_back) { <LookBackDialog look_back={look_back}/> }
    <dialog.ConfirmDialog/>
    <toasts.ToastList/>
  </div>
}

view Yard() {
  <section class="yard" aria-label="The playground">
    <Scene/>
    <div class="ground">
      <Queues/>
      if play.turn.is_over() { <TurnResult/> } else { <Controls/> }
      <Announcement/>
    </div>
  </section>
}
