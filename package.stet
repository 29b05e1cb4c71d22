stet 56 sha384:658c0ceddce032c2ec93ad0d6c2df790ca35b82e3f3ce2910de0543e517042ed50e513aa28f6096ac7d51be6bb79e9c1

// The sites that the page may load from or send to. It checks each address against this as it runs (stet doc NEEDS, Pages).
limits site
  may connect to self

  // A view that played some moves ahead would turn hidden cards face up.
  only site/src/rules/ may use site/src/rules/queue.Queue.fed, site/src/rules/board.Board.after
  only site/src/rules/ may use site/src/rules/turn.Turn.jump, site/src/rules/game.Game.apply
  only site/src/rules/ may use site/src/rules/attempt.Attempt.apply, site/src/rules/game.replay
  only site/src/saving may use site/src/rules/progress.SavedGame.game, site/src/rules/progress.Progress.take_step

  // So would one that dealt from the seed again, or compared a queue with its own guesses.
  only site/src/rules/ may use site/src/rules/game.Game.new, site/src/rules/dealer.deal
  only site/src/rules/ may use site/src/rules/queue.Queue.new, site/src/rules/par.Deal.turn

  // Only the search for a finished turn's par goes by the hidden cards.
  only site/src/rules/look_back, site/src/rules/sketch may use site/src/rules/queue.Queue.turned_up
  only site/src/rules/look_back may use site/src/rules/turn.Turn.turned_up_stock
  only site/src/rules/par may use site/src/rules/sketch.might_survive

  // These leave it to their caller to put the held card back, end a practice or play a sound.
  only site/src/play may use site/src/review.practise_step, site/src/saving.save_step
  only site/src/play may use site/src/saving.set_mode
  only site/src/free_play may use site/src/saving.start_free_game

  // No sound can go round the switch in sound.stet, or round the tests that listen.
  only site/src/speaker may use browser.Media
  only site/src/sound may use site/src/speaker.Speaker.play

ui site/
