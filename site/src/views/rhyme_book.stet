// The lines of each rhyme that the player has ever stepped out with.
import icons { Icon }
import widgets/dialog
import ../rules/rhymes { Rhyme }
import ../rules/turn { rhyme_lines }
import ../saving

pub view RhymeBook(on.close) {
  live finished = Rhyme.all.count(rhyme => saving.progress.lines_learned(rhyme) == rhyme_lines)

  <dialog.Dialog class="book light" aria-label="Rhyme book" on.close={on.close()}>
    <header>
      <h2>"Rhyme book"</h2>
      <button class="ghost icon" aria-label="Close" on.click={on.close()}>
        <Icon name={icons.x}/>
      </button>
    </header>
    <p class="tally">
      "{@finished} of {Rhyme.all.size} finished. Step out of a turn to keep the lines that you've jumped."
    </p>
    <div class="pages">
      for rhyme in Rhyme.all { <Entry rhyme={rhyme}/> }
    </div>
  </dialog.Dialog>
}

view Entry(rhyme: Rhyme) {
  live learned = saving.progress.lines_learned(rhyme)

  <article class.finished={@learned == rhyme_lines}>
    <h3>{rhyme.title}</h3>
    for index, line in rhyme.lines() key index {
      if index < @learned {
        <p class="line">{line.join(" ")}</p>
      } else {
        <div class="missing"></div>
      }
    }
  </article>
}
