// The rules, for the player.
import widgets/dialog
import ../keys { KeyList }
import ../words

pub view Help(on.close) {
  <dialog.Dialog class="help light" aria-label="How to play" on.close={on.close()}>
    <h2 tabindex="-1" autofocus>"How to play"</h2>
    <div class="example" role="img" aria-label="With ropes at 4 and 9, only 5, 6, 7 and 8 fit">
      for card in 3..=10 {
        <b class.left={card == 4} class.right={card == 9} class.fits={4 < card < 9}>"{card}"</b>
      }
    </div>
    <ol>
      <li>
        <b>"Jump between the ropes. "</b>
        "The front cards of Dot's and Moe's queues are the ropes. On every beat, play a card that's strictly between them, whichever is higher. Any other card trips you."
      </li>
      <li>
        <b>"Choose who gets your card. "</b>
        "Their queue moves up, your card takes its hidden end, and you draw another. Your starred leftovers come round as ropes, so think ahead. You can swipe a card to its side, too."
      </li>
      <li>
        <b>"Step out to score. "</b>
        "The pot grows faster with every jump. You may step out after each line of the rhyme, which is four beats. Trip, and the pot is lost. A game is three turns."
      </li>
      <li>
        <b>"Watch the safe beats. "</b>
        "That's the longest run you can be sure of, with the cards that you hold and those that are face up. Beyond it you need luck. You have three hints, and each shows the run until the line ends."
      </li>
      <li>
        <b>"Look back, and practise. "</b>
        "When a turn is over, press “Look back” or its box on the scorecard. You'll see any slip that lost a safe line, and the most that the deal could score. “Try from here” lets you practise from any beat, with free hints. A practice scores nothing."
      </li>
      <li>
        <b>"Play a friend's game. "</b>
        "Each new free game has a number. In free play, press its button and type a friend's number to get the same cards. {words.picked_games_rule}"
      </li>
    </ol>
    <details class="wide-only">
      <summary>"Keyboard"</summary>
      <KeyList/>
    </details>
    <button class="chunky gold" on.click={on.close()}>"Let's skip"</button>
  </dialog.Dialog>
}
