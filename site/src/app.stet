import ./play
import ./views/controls { Controls }
import ./views/queues { Queues }
import ./views/result { TurnResult }
import ./views/rhyme_sheet { RhymeSheet }
import ./views/scene { Scene }
import ./views/scorecard { Scorecard }

view Page() {
  <div class="page light">
    <header class="top"><h1>"Between Two Ropes"</h1></header>
    <main>
      <Scorecard/>
      <section class="yard" aria-label="The playground" key={play.game.current}>
        <Scene/>
        <div class="ground">
          <Queues/>
          if play.turn.is_over() { <TurnResult/> } else { <Controls/> }
        </div>
      </section>
      <RhymeSheet/>
    </main>
  </div>
}
