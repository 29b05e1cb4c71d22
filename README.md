# Between Two Ropes

This is a skipping game that's played with cards, on a web page. Dot and Moe each turn a rope, which
is as high as the front card of their queue. On every beat you play a card that's strictly between
the two ropes, and give it to one of them. Their queue moves up, and your card takes its hidden end,
so before long you're jumping your own leftovers. Each jump adds to the pot and to a silly rhyme,
but you only score by stepping out before you trip.

A game is three turns. There's one game a day with the same cards for everyone. There's also free
play, where each game has a number that a friend can type to get the same cards. When a turn is
over, you can look back over it and practise it from any beat.

## Play a first turn

You need Stet, and Node 22.15 or later. Run this in the project's folder, and then open
http://127.0.0.1:8080.

    stet run --watch

The page opens on today's game. This example uses a numbered game, so it's the same on any day.

1. Press "Free play", and then the button that shows the game's number. Type 482913 and press
   "Deal".
2. Dot's rope is at 2 and Moe's is at 16, so the page says "Pick a card between 2 and 16." Your hand
   is 3, 4, 5, 14 and 16. The counter says 5, which is how many jumps you can be sure of.
3. Click the 3, and then "Give to Moe". That queue moves up, so its rope is now at 18. You draw a
   10.
4. Give Moe the 16, then the 7 that you've just drawn, and then the 5. The page says "Line done!
   Step out with 10, or pick a card and go 4 more beats for 36."
5. Press "Step out with 10". You've scored 10, and "Next turn" brings new cards.

You can also swipe a card to Dot's side or to Moe's. On a keyboard, 1 to 5 pick a card, ← and → give
it, S steps out and H takes a hint.

## The rules

The brief in SPEC.md is loose, and these rules fill it in.

### A turn

- You hold five cards, and draw one after each jump. The turners' cards are from 1 to 20. Yours are
  from 2 to 19, since a 1 or a 20 could never fit. Each pack has two of each number.
- A queue has three cards face up and two face down. Only the queue that you choose moves. Its front
  card is spent, the rest move up, and your card takes the last place.
- Any card may be played, and one that doesn't fit trips you. The page warns you first. If nothing
  in your hand fitted, the result says that, and neither it nor the picture names a card.
- The first jump adds 1 to the pot, the second adds 2, and so on. So the rhyme's four lines bring it
  to 10, 36, 78 and 136, and then the rhyme is over.
- **You can step out only at the end of a line,** which is every fourth beat. The next gap is always
  in sight, so if you could leave on any beat you'd never trip. This way, starting a line with fewer
  than four safe beats is a gamble. Every turn starts with at least four.
- Stepping out scores the pot, and puts the lines that you jumped in your rhyme book. A finished
  game's total becomes your best score if it's higher, unless you picked the game by number.

### The counter and hints

- The safe-beats counter uses only your hand and the face-up cards, so it's 5 at most. It doesn't
  count on a face-down leftover that you might remember, or stop at the end of the rhyme.
- A game has three hints. Each shows a longest safe run, and lasts until the line or the turn ends.
- If you may step out and the run is shorter than four beats, the hint says so, and what going on
  would risk.
- A run that goes past the line's end, but doesn't finish the following line, is shown only as far
  as the line's end. Its last card then has a side too, and the hint adds "That finishes the line."

### The daily game

- The daily game follows your own calendar, and can be played once. The last seven days that you
  played are remembered, in case your clock goes back.
- A new tab has the new day's game. A tab that's left open overnight lets you finish the old day's,
  even if it's reloaded.
- An old game that's finished or untouched gives way when you come back to the tab or press "Today's
  game". If you come back to a look back or a practice, it waits until you've left them.

### Free play

- Every whole number from 1 to 999999 is a free game, and each new free game is drawn from those. A
  number always deals the same cards and rhymes, whether it was drawn or typed.
- The number is on a button and in the game's copied result. The button opens a box in which to type
  another. The box takes the digits 0 to 9, with any leading zeros and any kind of space around
  them, and refuses a sign or a comma. A good number closes it, even if you then choose "Keep
  playing".
- **A game that was picked by number never changes your best score,** even if it's the number that
  you had been dealt. It's like any other free game in all else, and fills the rhyme book.
- No number is a daily game. Otherwise you could rehearse the day's cards, and then play them for
  your best score.

### Looking back

You can look back over a finished turn from its result or from the scorecard. There's a row for each
jump, and one for the trip or step out, which has the number of the beat that was next.

- A **slip** is a card played when the safe beats were enough to finish the line, though no safe run
  that finishes it begins with that move. It's judged by the hand and the face-up cards alone, so a
  lucky draw doesn't excuse one. It's shown with the lowest card that was safe, to Dot before Moe.
- The **verdict** on a trip names the last slip of its line, or else the pot and the counter at that
  line's start. The verdict on stepping out says whether the next line was safe, if there was one.
- The **par** is the highest score that any play of the deal reaches, with every card known.

### Practice

"Try from here" puts the turn back as it stood at that row, with the same hidden cards and draws.
Hints are free, and nothing is scored or saved.

- "Back to the game", a reload, "Today's game" and "Free play" each end a practice. "New game" and
  the number's button are switched off meanwhile, since they would change a real game.
- The scorecard goes on showing the real game, and still opens its look backs. So you can read
  "Show me how" again in the middle of a practice.
- Neither midnight nor another tab interrupts a look back or a practice.

### What's saved

- Your games, your best score and your rhyme book are kept in the browser, and its tabs share them.
- A new browser's first free game is saved as soon as free play shows it, so its number stays in
  every tab until you deal or pick another. A browser that can't save says so then.
- If any part of what's saved can't be read, the page starts afresh without saying so, and that
  includes your best score and your book. It saves over the old text at your first step, or when you
  open free play, and keeps a copy in the browser's storage under "progress.unread".
- A free game that was saved before there were numbers has none, and still counts. Its button reads
  "Pick a game". A tab that's still running that old page forgets that a game was picked when it
  saves, and the game then counts.

### Phones and screen readers

- On a phone held sideways, the cards and buttons stay in view beside the picture, and only the
  rhyme needs a scroll.
- An upright phone from 320 pixels wide takes a browser's text size of up to 24. Words grow, and the
  cards and the picture needn't. Once the screen is under 20 times as wide as that size, rows of
  buttons wrap, the counter goes under the queues, and a look back's rows take four lines each.
- Once two fingers are down together, anywhere on the screen, no finger plays or picks up a card
  until all have lifted. A card that was being dragged goes back, and one that was already picked up
  stays so. A pinch zooms, on the hand as elsewhere.
- When a turn ends, in a game or a practice, a screen reader is told its headline and explanation,
  and the final score if that ends the game. A result that only comes back into view, after a
  reload, a practice or a change of game, isn't announced again.

## Known limits

- A finished daily game can't be got back once the next day's has come, and an old half-played one
  shows no date.
- A picked game looks like a dealt one until it ends, and a dealt one can be rehearsed by its number
  in another browser.
- A slow second tap on "Deal" can land on "Deal again".
- The keys S and H and the digits depend on the keyboard's layout.
- A sideways phone under 320 pixels tall may need a scroll.
- The words in the picture don't grow with the text size.
- The par is worked out in a worker. With no worker, the slowest par can take over two seconds.
- No real phone or screen reader has been tried. The page has only been tried in Chromium, and
  Stet's pages are experimental.

## What's proved, and what's only tested

The rules are proved as functions on plain values, for all cards and moves. The page around them is
only tested. A *step* is playing a card, stepping out, taking a hint or going on to the next turn.

### Proved

Each line names the files in site/src/ or site/src/rules/ that have its claims.

**Playing**

- A jump succeeds exactly when the card is strictly between the two ropes, whichever is higher. Any
  other card trips you (card.stet, turn.stet).
- A trip records the card that you played exactly when another would have fitted. Otherwise the turn
  ends the same whichever you play, so there's no card for the page to blame (turn.stet).
- Each queue keeps its order. After a jump, the chosen one has moved up by one place and ends with
  your card, and the other is as it was (queue.stet, board.stet, game.stet).
- A longer streak has a larger pot. A turn scores its pot if you step out, and otherwise nothing.
  You can step out after 4, 8, 12 or 16 jumps, unless you've tripped (turn.stet).
- A game is three turns, in order, with three different rhymes, and you're never left without a
  step until it's over. Only stepping out changes its total, and a turn that's over stays as it
  ended (game.stet).
- You're never dealt a 1 or a 20. In a turn, neither you nor the turners are dealt three of a
  number. That a turn starts with at least four safe beats is checked on every deal: the dealer
  shuffles until it's so, and isn't proved to finish (dealer.stet).
- With the sound switched off, no jump, step out or trip plays a note (sound.stet). The compiler
  lets only speaker.stet use the browser's audio, and only sound.stet ask it for notes
  (package.stet).

**The counter, hints and hidden cards**

- The counter is the length of a run that your hand can make against the face-up cards, and there's
  no longer one. Every jump of that run succeeds, whatever is face down and whatever you draw. It's
  5 at most, and it's 0 exactly when no card fits (lookahead.stet).
- A hint's run is safe in the same way. It's as long as the counter says, except that it stops at
  the rhyme's end, and at the line's end if it would end partway through the following line. A hint
  that leads you past a later chance to step out goes on to another (hint.stet, attempt.stet).
- A game starts with three hints, each one that's shown uses one up, and none comes back. A hint
  lasts until its line or its turn ends (game.stet).
- A hint ends with "You can step out now." exactly when you may step out and its run is shorter than
  four beats. Whenever you may step out and haven't picked up a card, the advice mentions it, unless
  it's a hint that finishes the next line (words.stet).
- The counter, the hint and the steps that you may take are the same whatever is face down, still
  to be drawn or dealt for another turn (game.stet). So are the words of the advice and of a turn's
  result (words.stet).
- The compiler stops a view from reading a face-down card, the cards to be drawn or a later turn,
  and from dealing or playing ahead to turn them up. Only a look back turns a deal up, for its par,
  and only a finished turn has one (package.stet).

**Your best score, game numbers and saving**

- Your best score rises to a finished game's total if that's higher, unless the game is marked as
  picked. Stepping out puts the lines that you jumped in the rhyme book, if it had fewer. No other
  step changes either, and nor does starting a free game. No step takes a picked game's mark off
  (progress.stet).
- A new free game starts from its beginning, with the number that was drawn or typed. Either way,
  the same number and the same steps bring the same cards and rhymes. No daily game has a number
  (game_number.stet, progress.stet).
- A step that the game allows is added to that game's saved steps, unless another tab has moved it
  on. The other games stay as they were, except that an eighth day pushes out the one that was
  played longest ago (progress.stet).
- A new free game replaces only the one that the tab was showing. If another tab has played on or
  dealt since, nothing changes (progress.stet).

**Looking back and practice**

- A turn has a look back exactly when it's over, and that holds nothing of any other turn. It has a
  row for each jump and one for the end, with the cards and the counter as they stood (turn.stet,
  look_back.stet).
- A jump is marked as a slip exactly when a safe run could have finished the line, but not one that
  began with that move. A trip is marked exactly when a safe run could have finished the line. The
  move that's offered begins such a run, with the lowest card that does, to Dot before Moe
  (verdict.stet).
- The verdict follows the rule under "Looking back", and has the right beat, pot and counter
  (verdict.stet). Two turns that looked the same at every beat get the same rows, slips and verdict,
  whatever was hidden (look_back.stet).
- Some play of the deal makes the jumps that are shown and scores the par, and no play scores more
  (par.stet, look_back.stet).
- A practice starts as the turn stood at that row, with the same hidden cards and draws, and "Try
  again" goes back there. It jumps, trips and steps out by a game's rules. Its hints show what a
  game's would, last until the line ends, and never run out (practice.stet, attempt.stet).
- The function that saves a step is never called during a practice (saving.stet).

### Only tested

Every proved rule relies on the first two of these.

- **The page's use of the rules** is tested: which rule a button calls, what it hands to that rule,
  what's drawn, and what reaches the browser's storage. Tests read back the queues, the hand, the
  counter, the ropes, the rhyme and the scores, and compare six whole games with the rules after
  each step. They play by mouse, keyboard, touch and a screen reader's bare clicks, and click about
  at random.
- **A game is rebuilt from its seed and steps** after every step and on a reload, and the cards,
  hints and scores that you see all come from that. Generated games have to come back as they were
  played.
- **A seed goes on dealing the same cards** in a later version of the page. Every card of games 1,
  482913 and 999999 is written out in a test, which a change to the shuffle fails.
- **The wording** is tested, including the moves that a hint and its badges name, the beats and the
  pot in its warning, the verdict, and the copied result for each way that a turn can end. Every
  rhyme has words for each beat, and nobody is told they gambled on a safe line.
- **The page gives no hidden card away,** though a view could work out your face-down leftovers from
  your jumps. Two pairs of games that differ only in hidden cards have to have the same text, and
  the same values for a list of attributes on every element.
- **Saving** is tested with a reload, two tabs, a tab that's behind, damaged data, full storage and
  a free game from before there were numbers. Dealing keeps your best score and your book, and the
  first number stays along drawn visits in up to three tabs.
- **The daily game** follows your own midnight, east or west of Greenwich, and can be played once.
- **The number's box** is tested for what may be typed, for the question before a game is given up,
  and that the game's keys do nothing there. "Deal" marks a game as picked, "New game" doesn't, and
  the mark is saved.
- **A look back and a practice** are read back, and left in each way. Midnight and another tab don't
  interrupt them, and pressing their buttons at random changes neither what's saved nor the copied
  result. When you follow the par's jumps, it doesn't matter which card of a pair you pick.
- **The par comes within two seconds** in the built site, on a stalled network and on the slowest of
  4.5 million deals, which takes about a sixth of a second (test/par_in_time.mjs). The numbered
  games have three million other deals, and no claim limits the time for them.
- **The page and its dialogs fit a phone** down to 320 pixels wide. Held sideways, at sizes from 568
  by 320 to 956 by 440, a game and a practice need no scroll and have no overlap. On 17 screens, at
  widths from 320 to 480 and text sizes from 16 to 24, words grow and nothing is cut off, overlaps
  or scrolls sideways (test/large_text.mjs). That uses the fonts of the machine that runs it.
- **Two or three fingers play and pick up nothing,** in drawn orders of emulated touches, and a
  pinch on the hand zooms (test/pinch.mjs). The page stops their swipes, and counts on the browser
  to send no click for their taps.
- **Each turn's result is announced once,** along drawn walks through games, look backs and
  practices.
- **A jump, a step out and a trip ask for the right notes,** and the Sound button stops and starts
  them.

No test hears what the browser makes of those notes, watches the animations, or measures how fair
the shuffle is.

## The code

    stet prove          # proves the claims
    stet test --scripts # runs the tests, which need Chromium
    stet release        # writes the site to site/dist

| In site/src/ | What it has |
|-|-|
| rules/ | The game, as plain values and functions. The par's lemmas are in rules/proofs/ |
| play.stet, held_card.stet | The turn that's on the table, and the card that's picked up |
| saving.stet | The saved games. Each is a seed and a list of steps, and the rest is worked out |
| midnight.stet, free_play.stet | The coming of a new day's game, and the ways to start a free one |
| review.stet | The look back or the practice that's open |
| views/ | The drawing and the controls, each with its styles. A sideways phone's are all in site/sideways.css |
| words.stet, keys.stet, sound.stet, share.stet | The advice and results, the keyboard, the chant and the copied result |
| fingers.stet | Whether a touch has had more than one finger |
| fast_par.stet | The search for the par, built as Wasm and run in a worker. If that has no answer within a second, the page does the search itself |
| speaker.stet | The browser's audio, behind a port that tests replace |

A test goes beside the file that it tests, or in a file that's named for its subject if it spans
several, such as layout.tests or several_tabs.tests. The page's tests share helpers.tests, and all
tests share rules/fixtures.tests. The scripts in test/ try the built site in Chromium, by way of
test/support/.

The page uses Stet's look, icons, dialogs, tabs, toasts and shortcuts, and extra/data_table for a
look back's rows. It doesn't use that for the scorecard, which is four figures and has no rows, or
extra/sortable for the hand, since a swipe plays a card and never puts one in a place of your
choosing.
