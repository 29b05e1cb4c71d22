# Reviews

## 9 January 2027, after game numbers (75777da)

**No bug was found.** All of this was tried on the built site, in Chromium.

- Played 90 picked games with a mix of safe and bad moves, and reloads, against a separate model of
  the rules. The queues, hand, counter, scores, look backs, slips, verdicts, pars and practices all
  matched, and the best score never moved. "Show me how" scored the par in all 158 turns where it
  was followed, with the first card of any pair.
- Timed the par natively for all three turns of every number. The slowest is game 478726, turn 3,
  which takes about 0.3 seconds in the page.
- Typed odd numbers: 400 nines, 5,000 leading zeros, 4294967297, other scripts' digits and spaces.
  Pressed the game's keys with the focus all round the box, held Enter, and double-clicked "Deal"
  and "Step out".
- Tried two tabs on one game, a reload while "Give up this game?" was waiting, midnight during a
  game, a look back and a practice, storage that's full or blocked, and a game saved by the old page.
- Tried swipes, Thai, Persian, Arabic and Japanese settings, zones from UTC−11 to UTC+14, dark mode,
  and widths from 320 to 1296 pixels.

### For the owner to decide

None of these is counted as a bug, but each was seen and could hurt a player. The worst is first.

1. **A tab left open from before game numbers makes a picked game count.** Keep the old page
   (47b7a7c) open, and pick 482913 in a new tab. Take a hint in the old tab's daily game, and then
   play safe in the new one. It says "That's your best so far." and saves a best of 30. The ticket
   says that a picked game never changes the best, but this needs the old page to be running.
2. **One unreadable step loses the best score and the book, without a word.** With a best of 200
   and a step "nope" in the saved free game, the page starts afresh, and the next move saves a best
   of 0. The old text is kept under "progress.unread", but the page never offers it.
3. **A game that counts can be rehearsed in a private window.** Type its number there, finish it,
   and copy "Show me how" for each turn into the real game. That scores the par and sets the best.
4. **A new browser's first number can change before the first move.** "Game 591979" became
   "Game 536688" on a reload, and changed again when another tab took a hint in the daily game.
   Someone who leaves to send the number to a friend may come back to other cards, and typing the
   first number gives a game that doesn't count.
5. **Yesterday's daily game can't be got back.** Finish it just after midnight, leave the tab and
   return: the result has gone, and can't be copied or looked back over. If it's half played, a new
   tab after midnight doesn't offer it.
6. **A slow double tap on "Deal" gives up a half-played game.** "Deal again" appears just where
   "Deal" was. A second tap after 0.35 seconds is ignored, but one after half a second says yes.
7. **The par can take over two seconds if its worker can't be loaded.** Game 478726, turn 3, then
   took 2.0 seconds, and 4.7 with the processor slowed four times, as for a phone.
