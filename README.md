# Between Two Ropes

A skipping game played with cards. Dot and Moe each turn a rope, which is as high as the front card
of their queue. On every beat you play a card that's strictly between the two ropes, and give it to
one of them. Their queue moves up, and your card takes its hidden end, so before long you're jumping
your own leftovers. Each jump adds to the pot and to a silly rhyme, but you only score by stepping
out before you trip.

Click a card and then a turner, or swipe the card to their side. By keyboard, 1 to 5 pick a card,
← and → give it, S steps out and H takes a hint. There's one game a day with the same cards for
everyone, and free play, where each game has a number that a friend can type to get the same cards.
Your games, your best score and your rhyme book are kept in the browser.
On a phone held sideways, the cards and buttons stay in view beside the picture, and only the rhyme
needs a scroll. When a turn is over, you can look back over it and practise it from any beat.

It's written in Stet, whose pages are experimental, and it has only been tried in Chromium.

    stet run --watch    # serves it at http://127.0.0.1:8080
    stet prove          # proves the claims
    stet test --scripts # runs the tests, which need Node 22.15 or later, and Chromium
    stet release        # writes the site to site/dist

## The rules

The brief in SPEC.md is loose, and these rules fill it in.

- **You can step out only at the end of a line of the rhyme,** which is every fourth beat. The next
  gap is always in sight, so if you could leave on any beat you'd never trip. This way, starting a
  line with fewer than four safe beats is a gamble.
- **Only the queue that you choose moves.** Its front card is spent, the rest move up, and your card
  takes the last place. A queue has three cards face up and two face down.
- You hold five cards, and draw one after each jump. The turners' cards are from 1 to 20. Yours are
  from 2 to 19, since a 1 or a 20 could never fit. Each pack has two of each number.
- Any card may be played, and one that doesn't fit trips you. The page warns you first. If nothing
  in your hand fitted, the result says that, and neither it nor the picture names a card.
- The first jump adds 1 to the pot, the second 2, and so on. So the four lines bring it to 10, 36,
  78 and 136, and then the rhyme is over. A game is three turns.
- The safe-beats counter uses only your hand and the face-up cards, so it's 5 at most. It doesn't
  count on a face-down leftover that you might remember, or stop at the end of the rhyme.
- A game has three hints. Each shows a longest safe run, until the end of that line. If you may
  step out and the run is shorter than four beats, the hint says so, and what going on would risk.
- A run that goes past the line's end, but doesn't finish the following line, is shown only as far
  as the line's end. Its last card then has a side too, and the hint adds "That finishes the line."
- Once two fingers are down together, anywhere on the screen, no finger plays or picks up a card
  until all have lifted. A card that was being dragged goes back, and one that was already picked up
  stays so. A pinch zooms, on the hand as elsewhere.
- When a turn ends, in a game or a practice, a screen reader is told its headline and explanation,
  and the final score if that ends the game. A result that only comes back into view, after a
  reload, a practice or a change of game, isn't announced again.
- An upright phone from 320 pixels wide takes a browser's text size of up to 24. Words grow, and the
  cards and the picture needn't. Once the screen is under 20 times as wide as that size, rows of
  buttons wrap, the counter goes under the queues, and a look back's rows take four lines each.
- The daily game follows your own calendar, and can be played once. A tab that's left open overnight
  lets you finish the old day's game, even if it's reloaded, but a new tab has the new day's. A
  game that's finished or untouched gives way when you come back to the tab or press "Today's game".
  The last seven days that you played are remembered, in case your clock goes back.
- If any part of what's saved can't be read, the page starts afresh without saying so, and that
  includes your best score and your book. It saves over that at your first step, or when you open
  free play, and keeps a copy under "progress.unread".

### Game numbers

Every whole number from 1 to 999999 is a free game, and each new free game is drawn from those. Its
number is on a button and in its copied result. The button opens a box in which to type another.

- **A number always deals the same cards and rhymes,** whether it was drawn or typed.
- **A game that was picked by number never changes your best score,** even if it's the number that
  you had been dealt. It's like any other free game in all else, and fills the rhyme book.
- No number is a daily game. Otherwise you could rehearse the day's cards, and then play them for
  your best score.
- A free game that was saved before there were numbers has none, and still counts. Its button reads
  "Pick a game".
- A new browser's first free game is saved as soon as free play shows it, so its number stays in
  every tab until you deal or pick another. A browser that can't save says so then.
- The box takes the digits 0 to 9, with any leading zeros and any kind of space around them. A sign
  or a comma is refused. A good number closes the box, even if you then choose "Keep playing".

### Looking back

A finished turn can be looked back over, from its result or from the scorecard. There's a row for
each jump and one for the trip or step out, which has the number of the beat that was next.

- A **slip** is a card played when the safe beats were enough to finish the line, though no safe run
  that finishes it begins with that move. It's judged by the hand and the face-up cards alone, so a
  lucky draw doesn't excuse one. It's shown with the lowest card that was safe, to Dot before Moe.
- The **verdict** on a trip names the last slip of its line, or else the pot and the counter at that
  line's start. The verdict on stepping out says whether the next line was safe, if there was one.
- The **par** is the highest score that any play of the deal reaches, with every card known.

### Practice

"Try from here" puts the turn back as it stood at that row, with the same hidden cards and draws.
Hints are free, and nothing is scored or saved.

- "Back to the game", a reload, "Today's game" and "Free play" each end it. "New game" and the
  number's button are switched off meanwhile, since they would change a real game.
- The scorecard goes on showing the real game, and still opens its look backs. So you can read
  "Show me how" again in the middle of a practice.
- Neither midnight nor another tab interrupts a look back or a practice. If you come back to the tab
  on a new day, a finished game waits until you've left them, and gives way then.

## What's proved

These hold for all cards and moves. A *step* is playing a card, stepping out, taking a hint or going
on to the next turn. The claims are in site/src/rules/, words.stet, sound.stet and play.stet. Two
things that all the rules rely on are only tested:

- **The page's use of them:** which rule a button calls, what it hands to that rule, what's drawn,
  and what reaches the browser's storage.
- **Rebuilding a game from its seed and steps,** which the page does after every step and on a
  reload (`replay`). The cards, hints and scores that you see all come from that.

### Playing

- A jump succeeds exactly when the card is strictly between the two ropes, whichever is higher. Any
  other card trips you (card.stet, turn.stet).
- A trip records the card that you played exactly when another would have fitted. Otherwise the turn
  ends the same whichever you play, so there's no card for the page to blame (turn.stet).
- Each queue keeps its order. After a jump, the chosen one has moved up by one place and ends with
  your card, and the other is as it was (queue.stet, board.stet, game.stet).
- The safe-beats counter is the length of a run that your hand can make against the face-up cards,
  and there's no longer one. Every jump of that run succeeds, whatever is face down and whatever you
  draw. It's 5 at most, and it's 0 exactly when no card fits (lookahead.stet).
- A hint's run is safe in the same way. It's as long as the counter says, except that it stops at
  the rhyme's end, and at the line's end if it would end partway through the following line. A hint
  that leads you past a later chance to step out goes on to another (hint.stet). That the advice
  and the badges name just those moves is only tested.
- A game starts with three hints, each one that's shown uses one up, and none comes back. A hint
  lasts until its line or its turn ends (game.stet).
- A hint ends with "You can step out now." exactly when you may step out and its run is shorter than
  four beats. Whenever you may step out and haven't picked up a card, the advice mentions it, unless
  it's a hint that finishes the next line (words.stet). The rest of the warning, with its count of
  beats and your pot, is only tested.
- The counter, the hint and the steps that you may take are the same whatever is face down, still
  to be drawn or dealt for another turn (game.stet). So are the words of the advice and of a turn's
  result (words.stet).
- A longer streak has a larger pot. A turn scores its pot if you step out, and otherwise nothing.
  You can step out after 4, 8, 12 or 16 jumps, unless you've tripped (turn.stet).
- A game is three turns, in order, with three different rhymes, and you're never left without a
  step until it's over. Only stepping out changes its total, and a turn that's over stays as it
  ended (game.stet).
- You're never dealt a 1 or a 20. In a turn, neither you nor the turners are dealt three of a number
  (dealer.stet).
- With the sound switched off, no jump, step out or trip plays a note (sound.stet).

### Your best score, game numbers and saving

- Your best score rises to a finished game's total if that's higher, unless the game is marked as
  picked. Stepping out puts the lines that you jumped in the rhyme book, if it had fewer. No other
  step changes either, and nor does dealing a free game (progress.stet).
- No step of a game that's marked as picked changes your best score or takes the mark off
  (progress.stet). That "Deal" marks it, that "New game" doesn't, and that the mark is saved are
  only tested. A tab that's still running the page from before there were numbers drops the mark
  when it saves, and the game then counts.
- A new free game starts from its beginning, with the number that was drawn or typed. No daily game
  has a number (game_number.stet, progress.stet).
- The same number and the same steps bring the same cards and rhymes, whether the number was drawn
  or typed (progress.stet). That they stay the same in a later version of the page is only tested.
- A step that the game allows is added to that game's saved steps, unless another tab has moved it
  on. The other games stay as they were, except that an eighth day pushes out the one that was
  played longest ago (progress.stet).
- A new free game replaces only the one that the tab was showing. If another tab has played on or
  dealt since, nothing changes (progress.stet).

### Looking back and practice

- A turn has a look back exactly when it's over, and that holds nothing of any other turn. It has a
  row for each jump and one for the end, with the cards and the counter as they stood (turn.stet,
  look_back.stet).
- A jump is marked as a slip exactly when a safe run could have finished the line, but not one that
  began with that move. A trip is marked exactly when a safe run could have finished the line. The
  move that's offered begins such a run, with the lowest card that does, to Dot before Moe
  (verdict.stet).
- The verdict follows the rule under "Looking back", and has the right beat, pot and counter
  (verdict.stet). Its wording is only tested.
- Two turns that looked the same at every beat get the same rows, slips and verdict, whatever was
  hidden (look_back.stet).
- Some play of the deal makes the jumps that are shown and scores the par, and no play scores more
  (par.stet, look_back.stet). That it doesn't matter which card of a pair you pick, when you follow
  those jumps, is only tested.
- A practice starts as the turn stood at that row, with the same hidden cards and draws, and "Try
  again" goes back there. It jumps, trips and steps out by a game's rules. Its hints show what a
  game's would, last until the line ends, and never run out (practice.stet).
- The function that saves a step is never called during a practice (play.stet). That nothing else in
  a look back or a practice changes what's saved is only tested.

## What's checked in other ways

- The compiler stops a view from reading a queue's face-down cards, the cards to be drawn or a later
  turn, which are private, and from dealing or playing ahead to turn them up (package.stet). A view
  could still work out your face-down leftovers from your jumps, so that's left to the tests.
  Only a look back turns a deal up, for its par, and only a finished turn has one.
- The compiler lets only speaker.stet use the browser's audio, and only sound.stet ask it for notes.
- Every turn starts with at least four safe beats. That's checked on every deal: the dealer shuffles
  until it's so, and isn't proved to finish.

## What's only tested

- That generated games come back from their seeds and steps as they were played.
- That a seed goes on dealing the same cards, and that every rhyme has words for each beat. Every
  card of games 1, 482913 and 999999 is written out in a test, which a change to the shuffle fails.
- The number's button and box: what may be typed, the question before a game is given up, that the
  game's keys do nothing there, and that they fit from 320 pixels up. That a free game from before
  there were numbers comes back and counts. That the first number stays, along drawn visits in up to
  three tabs.
- That the daily game follows your own midnight, east or west of Greenwich, and can be played once.
- Saving, which covers a reload, two tabs, a tab that's behind, damaged data and storage that's
  full, and that the page keeps your best score and your book when it deals a free game.
- What the page shows. Tests read back the queues, the hand, the counter, the heights of the ropes,
  the rhyme and the scores, and compare five whole games with the rules after each step. They play
  by mouse, keyboard, touch and a screen reader's bare clicks, click about at random, and check that
  the page and its dialogs fit a phone, down to 320 pixels wide.
- That two or three fingers play and pick up nothing, in drawn orders of landing, sliding and
  lifting, and that a pinch on the hand zooms (test/pinch.mjs). The page stops their swipes, and
  counts on the browser to send no click for their taps. The touches are emulated.
- That each turn's result goes once into a live region, along drawn walks through games, look backs
  and practices. No real screen reader has been tried.
- That on 17 screens, at widths from 320 to 480 and text sizes from 16 to 24, nothing is cut off,
  overlaps or scrolls sideways, and that words grow (test/large_text.mjs). It uses the fonts of the
  machine that runs it.
- That a phone held sideways shows the picture, the queues, the counter, the advice, the hand and
  the buttons, or a turn's result, with no scroll and no overlap. That's tried at sizes from 568 by
  320 to 956 by 440, for the hint's warning or for each step of a game.
- That the page gives no hidden card away. Two pairs of games that differ only in hidden cards have
  to have the same text, and the same values for a list of attributes on every element
  (views/queues.tests).
- That the par comes within two seconds. test/par_in_time.mjs times it in the built site, on the
  slowest of 4.5 million deals, which takes about a sixth of a second, and on a stalled network.
  The numbered games have three million other deals, and no claim limits the time for them.
- What a look back and a practice show, by mouse, keyboard and touch, and each way of leaving one.
  That midnight and another tab don't interrupt them, and that pressing their buttons at random
  changes neither what's saved nor the copied result. That a look back fits 320 pixels, and that a
  practice needs no scroll on a phone held sideways.
- That nobody is told they gambled on a line that was safe, for generated games.
- The copied result, for each way that a turn can end.
- Which notes a jump, a step out and a trip ask for, and that the Sound button stops and starts them.

No test hears what the browser makes of those notes, watches the animations, or measures how fair
the shuffle is.

## The code

| In site/src/ | |
|-|-|
| rules/ | The game, as plain values and functions. The par's lemmas are in rules/proofs/ |
| play.stet | The state. A game is saved as a seed and a list of steps, and the rest is worked out |
| views/ | The drawing and the controls, each with its styles |
| words.stet, keys.stet, sound.stet, share.stet | The advice, the keyboard, the chant and the copied result |
| fingers.stet | Whether a touch has had more than one finger |
| fast_par.stet | The search for the par, built as Wasm and run in a worker. If that has no answer within a second, the page does the search itself |
| speaker.stet | The browser's audio, behind a port that tests replace |

The scripts in test/ try the built site in Chromium, by way of test/support/.

The page uses Stet's look, icons, dialogs, tabs, toasts and shortcuts, and extra/data_table for a
look back's rows. It doesn't use that for the scorecard, which is four figures and has no rows, or
extra/sortable for the hand, since a swipe plays a card and never puts one in a place of your
choosing.
