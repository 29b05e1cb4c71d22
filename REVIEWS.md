# Reviews

## 9 January 2027, after game numbers (75777da)

**No bug was found.** All of this was tried on the built site, in Chromium.

- Played 90 picked games with a mix of safe and bad moves, and reloads, against a separate model of
  the rules. The queues, hand, counter, scores, look backs, slips, verdicts, pars and practices all
  matched, and the best score never moved. "Show me how" scored the par in all 158 turns where it
  was followed, with the first card of any pair.
- Timed the par natively for all three turns of every number. The slowest is game 478726, turn 3,
  which takes about 0.3 seconds in the page.
- Typed odd numbers: 400 nines, 5,000 leading zeros, 4294967297, other scripts' digits and spaces.
  Pressed the game's keys with the focus all round the box, held Enter, and double-clicked "Deal"
  and "Step out".
- Tried two tabs on one game, a reload while "Give up this game?" was waiting, midnight during a
  game, a look back and a practice, storage that's full or blocked, and a game saved by the old page.
- Tried swipes, Thai, Persian, Arabic and Japanese settings, zones from UTC−11 to UTC+14, dark mode,
  and widths from 320 to 1296 pixels.

### For the owner to decide

None of these is counted as a bug, but each was seen and could hurt a player. The worst is first.

1. **A tab left open from before game numbers makes a picked game count.** Keep the old page
   (47b7a7c) open, and pick 482913 in a new tab. Take a hint in the old tab's daily game, and then
   play safe in the new one. It says "That's your best so far." and saves a best of 30. The ticket
   says that a picked game never changes the best, but this needs the old page to be running.
2. **One unreadable step loses the best score and the book, without a word.** With a best of 200
   and a step "nope" in the saved free game, the page starts afresh, and the next move saves a best
   of 0. The old text is kept under "progress.unread", but the page never offers it.
3. **A game that counts can be rehearsed in a private window.** Type its number there, finish it,
   and copy "Show me how" for each turn into the real game. That scores the par and sets the best.
4. **A new browser's first number can change before the first move.** "Game 591979" became
   "Game 536688" on a reload, and changed again when another tab took a hint in the daily game.
   Someone who leaves to send the number to a friend may come back to other cards, and typing the
   first number gives a game that doesn't count.
5. **Yesterday's daily game can't be got back.** Finish it just after midnight, leave the tab and
   return: the result has gone, and can't be copied or looked back over. If it's half played, a new
   tab after midnight doesn't offer it.
6. **A slow double tap on "Deal" gives up a half-played game.** "Deal again" appears just where
   "Deal" was. A second tap after 0.35 seconds is ignored, but one after half a second says yes.
7. **The par can take over two seconds if its worker can't be loaded.** Game 478726, turn 3, then
   took 2.0 seconds, and 4.7 with the processor slowed four times, as for a phone.

## 9 January 2027, a second look (60a75fa)

**No bug was found.** This went where the review above didn't, again on the built site in Chromium.

- Pressed 13 different buttons twice, 0.15 and about 0.5 seconds apart, on a desktop and on a phone
  held each way. No quick second press did anything. Held Enter and Space on the last "Step out".
- Pressed the game's keys behind all four dialogs, and after the focused button was switched off.
  Tried Caps Lock, the number pad, other keyboard layouts, fast mouse swipes and two fingers.
- Made 14,000 random presses in pairs of tabs, most of them in practices, with reloads and a date
  that went both ways. Nothing panicked or was cut off, the counter always matched a separate
  search, no practice changed what's saved, and the best never fell.
- Came back to a tab by the Back button, and to a frozen one, after another had played on. Opened
  and closed the slowest look back over and over before another, with and without its worker.
- Tried what README.md says that no test does. The audio has a signal when it should, has none when
  it's switched off, and wakes after being suspended. In 3,000 daily and 3,000 numbered games, the
  rhymes, the first draws and the side with the higher rope were all close to even.
- Tried high contrast, larger text and shorter screens, and read the accessibility tree. No real
  phone or screen reader was used.

### For the owner to decide

These add to the seven above. Each was seen, and the worst is first. Moves are in the first turn of
1 March 2027, where "4>" gives a 4 to Moe and "<13" gives a 13 to Dot.

1. **A hint taken in the middle of a line can still lead into a trip.** Play 4> 12> 17> 5> 15> 3> 3>
   and take a hint. It says "Hint: 14 to Dot, then 13." with no warning, though the 14 ends the line
   and the 13 starts one that isn't safe. After <14 <13, the 36 can't be saved. The advice does offer
   stepping out between those two moves, and the ticket on hints left this wording as it was.
2. **A pinch that starts on the hand plays cards.** Play 4> 12> 17> 5> 15> 3> 3> <13, put a finger on
   each 14 and spread them, as if to zoom. The page doesn't zoom. Both are played, nothing fits, and
   the 36 is lost. With just one finger on a card, that card is played. On the picture, it zooms.
3. **Larger text cuts off the right of the game on a narrow screen,** with no way to scroll to it.
   With the browser's font size at 24 and a width of 360, the advice reads "Pick a card between 2
   and", and the last card and "Give to Moe" are cut. It also happens at 412 wide, and at 320 wide
   with a size of 20. Sizes 16 and 18 fit.
4. **Nothing shows that a game won't count until it's over.** A picked game looks just like a dealt
   one. "Keep skipping", after the daily game, goes to a picked game if one was left unfinished.
5. **An old daily game passes for today's.** Take a hint on 1 March, reload that tab on 4 March and
   press "Today's game". It's still 1 March's, as README.md intends, but the page gives no date and
   no way to give it up. Only the copied result says which day was played.
6. **A screen reader may miss how a turn ended.** The advice is a live region, but the result that
   replaces it isn't, and the focus goes straight to "Next turn".
7. **Some keyboards lose keys.** S and H do nothing in a Russian layout. On a French one, the digits
   need Shift.
8. **A sideways phone with only 280 pixels of height needs a scroll** once a hint's warning shows. At
   740 by 280, "Step out" is half off the screen. The ticket's sizes are taller, and 667 by 320 fits.
