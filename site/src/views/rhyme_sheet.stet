// The turn's rhyme, which fills in a beat at a time.
import ../play
import ../rules/turn { line_beats, pot_after }

pub view RhymeSheet() {
  <section class="sheet" aria-label="The rhyme">
    <h2>{play.rhyme.title}</h2>
    <ol class.lost={play.turn.stage is :tripped(_)}>
      for index, line in play.rhyme.lines() key index {
        <Line beats={line} start={index * line_beats}/>
      }
    </ol>
    <p class="footnote">
      "Each jump adds one more to the pot than the last. You can step out at the end of any line, but a trip loses the pot."
    </p>
  </section>
}

// `start` is the number of beats that come before this line.
view Line(beats: List<Text>, start: Int) {
  live end = start + line_beats
  live streak = play.turn.streak()

  <li class.done={@streak >= @end}>
    <p class="words">
      for offset, words in beats key offset {
        beat = start + offset
        if beat < @streak {
          <span class="said">"{words} "</span>
        } else if beat == @streak and play.turn.stage is :tripped(_) {
          <span class="said oops">"Oof! "</span>
        } else {
          <span class="blank" class.next={beat == @streak and play.turn.can_jump()}></span>
        }
      }
    </p>
    <p class="prize">"{@end} beats: " <b>"{pot_after(@end)}"</b> " points"</p>
  </li>
}
