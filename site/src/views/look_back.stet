// A finished turn, with a verdict and then a row for each beat.
import fields
import icons { Icon }
import worker
import extra/data_table
import widgets/dialog
import ../fast_par
import ../review
import ../rules/card { is_between }
import ../rules/look_back { LookBack }
import ../rules/par { Par }
import ../rules/verdict { Row }
import ../words

pub view LookBackDialog(look_back: LookBack) {
  <dialog.Dialog class="look-back light" aria-label="Look back" on.close={review.close_look_back()}>
    <header>
      <h2 tabindex="-1" autofocus>"Turn {look_back.index + 1}: {look_back.rhyme.title}"</h2>
      <button class="ghost icon" aria-label="Close" on.click={review.close_look_back()}>
        <Icon name={icons.x}/>
      </button>
    </header>
    <p class="verdict">{words.verdict(look_back.verdict())}</p>
    <ParLine look_back={look_back}/>
    <Beats rows={look_back.rows()}/>
  </dialog.Dialog>
}

view ParLine(look_back: LookBack) {
  var par: Par? = none

  task search_in_worker {
    run while @par is none

    deal = look_back.deal()
    @par = await worker.run(() => fast_par.par_of(deal))
  }

  // A worker has to be fetched, and the network may be slow or gone.
  task search_here {
    run while @par is none

    await sleep(1s)
    @par = look_back.deal().par()
  }

  <p class="par" role="status">
    match @par {
      some(par) => "With every card known, this deal could score {par.score}."
      none => "Working out what this deal could score…"
    }
  </p>
  if @par is some(par) {
    <details>
      <summary>"Show me how"</summary>
      <ol class="how">
        for beat, jump in par.jumps key beat { <li class={jump.side.name}>{words.jump(jump)}</li> }
      </ol>
      <p>"Then step out."</p>
    </details>
  }
}

// The table is only given the beats' numbers, since it sorts nothing and every cell is drawn here.
data Beat { number: Int }
Beat is fields.Fields

view Beats(rows: List<Row>) {
  // look_back.css finds a column by its label.
  live columns = [
    data_table.column("beat", "Beat", has_data: false),
    data_table.column("dot", "Dot", has_data: false),
    data_table.column("moe", "Moe", has_data: false),
    data_table.column("hand", "Hand", has_data: false),
    data_table.column("safe", "Safe beats", has_data: false),
    data_table.column("deed", "What you did", has_data: false),
    data_table.actions_column("Practice", width: 140),
  ]
  live beats = rows.map(row => Beat { number: row.streak + 1 })
  live table = data_table.table(@beats, beat => "{beat.number}", @columns)

  <data_table.Table table={@table} label="Beats" cards={false} class="beats">
    view cell(beat, field) { <Cell row={rows[beat.number - 1]} field={field}/> }
  </data_table.Table>
}

view Cell(row: Row, field: Str) {
  live dot = row.seen.left[0]
  live moe = row.seen.right[0]

  match field {
    "beat" => <b>"{row.streak + 1}"</b>
    "dot" => <b class="mini left">"{@dot}"</b>
    "moe" => <b class="mini right">"{@moe}"</b>
    "hand" => <p class="cards">
      for place, card in row.seen.hand.sorted() key place {
        <b class="mini" class.fits={is_between(card, @dot, @moe)}>"{card} "</b>
      }
    </p>
    "safe" => <b>"{row.safe_beats}"</b>
    "actions" => <button class="small try" on.click={review.practise_from(row.streak)}>
      "Try from here"
    </button>
    else => {
      <p class="did">{words.deed(row.deed)}</p>
      if row.missed is some(safe) {
        <p class="slip"><Icon name={icons.triangle_alert}/>"Slip: {words.jump(safe)} was safe."</p>
      }
    }
  }
}
