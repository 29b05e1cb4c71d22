// The playground. It's also a chart, in which each rope is drawn as high as its number.
import viewport
import ../held_card
import ../play
import ../rules/board { Side }
import ../rules/card { Card }
import ../rules/turn { Turn }
import ../words
import ./backdrop { Backdrop }
import ./children { Jumper, Mood, Turner, hand_height, reach }
import ./confetti { Confetti }

const ground = 305
const hands_y = ground - hand_height

const usual_rem = 16

// These are the sizes in the query of site/sideways.css, as they are when the text isn't enlarged.
live is_sideways = viewport.width < 62 * usual_rem and viewport.height < 30 * usual_rem

// The width for an upright phone is the picture's own, and no style sheet has it.
live is_phone = viewport.width < 680 or @is_sideways

// How far each side of the picture is from its middle.
live half_width = if @is_phone { 290 } else { 450 }
live turner_x = @half_width - 62

// How far the ends of the ropes are from the middle.
live span = @turner_x - reach

// How far above the turners' hands a rope peaks. It's negative for 10 and under, which hang down.
fn rise(card: Card) -> Int { card * 14 - 147 }

// A parabola's control point is twice as far out as its peak.
fn curve_to(x: Int, card: Card) -> Text { "Q 0 {hands_y - 2 * rise(card)} {x} {hands_y}" }
fn rope_path(card: Card) -> Text { "M {-@span} {hands_y} {curve_to(@span, card)}" }
fn rope_y(card: Card, x: Int) -> Int { hands_y - rise(card) + rise(card) * x * x / (@span * @span) }

fn mood(turn: Turn, safe_beats: Int) -> Mood {
  match turn.stage {
    :tripped(_) => :shocked
    :stepped_out => :delighted
    :skipping if not turn.can_step_out() and safe_beats < turn.beats_to_line_end() => :worried
    :skipping => :calm
  }
}

pub view Scene() {
  live has_stepped_out = play.turn.stage == :stepped_out
  live board = play.turn.board
  live turners_mood = if play.turn.is_over() { mood(play.turn, play.safe_beats) } else { Mood.calm }

  <svg
    class="scene"
    viewBox="{-@half_width} 0 {2 * @half_width} 320"
    role="img"
    aria-label="Dot's rope is at {@board.left.rope()}, and Moe's is at {@board.right.rope()}"
  >
    <Backdrop/>
    if @has_stepped_out { <SlackRopes/> } else { <Ropes/> }
    <g transform="translate({-@turner_x} {ground})"><Turner side={:left} mood={@turners_mood}/></g>
    <g transform="translate({@turner_x} {ground}) scale(-1 1)">
      <Turner side={:right} mood={@turners_mood}/>
    </g>
    <Player/>
    if @has_stepped_out {
      <Confetti pieces={play.turn.streak() * 6}/>
    } else {
      <RopeTag card={@board.left.rope()} x={-84} side={Side.left}/>
      <RopeTag card={@board.right.rope()} x={84} side={Side.right}/>
    }
    <Chant/>
  </svg>
}

view Ropes() {
  live board = play.turn.board
  live tried = match play.turn.stage {
    :tripped(blamed) => blamed
    else => held_card.slot.map(slot => @board.hand[slot])
  }

  // The two classes have the same animation, so changing between them plays it on every beat.
  <g
    class="ropes beat-{play.turn.streak() % 2}"
    class.still={play.turn.streak() == 0}
    style.transform-origin="0 {hands_y}px"
  >
    <path
      class="gap"
      d="{rope_path(@board.left.rope())} {curve_to(-@span, @board.right.rope())} Z"
    />
    for side in Side.all { <Rope side={side} card={@board.queue(side).rope()}/> }
    if @tried is some(card) { <path class="tried" d={rope_path(card)}/> }
  </g>
  if @tried is some(card) { <RopeTag card={card} x={-136}/> }
}

view SlackRopes() {
  <Rope side={:left} card={1}/>
  <Rope side={:right} card={2}/>
}

view Rope(side: Side, card: Card) {
  <path class="rope {side.name}" d={rope_path(card)}/>
  <path class="beads" d={rope_path(card)}/>
}

view RopeTag(card: Card, x: Int, side: Side? = none) {
  <g
    class="tag"
    class.left={side == Side.left}
    class.right={side == Side.right}
    class.you={side is none}
    style.translate="{x}px {rope_y(card, x)}px"
  >
    <circle r="18"/>
    <text y="7">"{card}"</text>
  </g>
}

// The higher the card, the higher the leap.
view Player() {
  live leap = play.turn.jumps.last().map(jump => 50 + jump.card * 7) else 0

  <g transform="translate(0 {ground})">
    <ellipse class="shadow" rx="30" ry="5"/>
    <g
      key={play.turn.streak()}
      class="player"
      class.tripped={play.turn.stage is :tripped(_)}
      class.cheering={play.turn.stage == :stepped_out}
      style.--leap="{@leap}px"
    >
      <Jumper mood={mood(play.turn, play.safe_beats)}/>
    </g>
  </g>
}

// Whoever took the last card calls out that beat's words.
view Chant() {
  if play.turn.is_over() { return }
  if play.turn.jumps.last() is some(jump) {
    <Bubble
      key={play.turn.streak()}
      side={jump.side}
      text={words.chant(play.rhyme, play.turn.streak() - 1)}
    />
  } else {
    <Bubble side={:left} text="In you come!"/>
  }
}

view Bubble(side: Side, text: Str) {
  live toward = if side == :left { -1 } else { 1 }

  <g class="chant" transform="translate({@toward * (@half_width - 100)} 40)">
    <rect x="-86" y="-24" width="172" height="46" rx="23"/>
    <path d="M {@toward * 34} 20 l {@toward * -2} 20 l {@toward * -22} -20"/>
    <text y="7">{text}</text>
  </g>
}
