// The rules of the game, for whoever asks.
import widgets/dialog

pub view Help(children: view(), on.close) {
  <dialog.Dialog class="help" aria-label="How it works" on.close={on.close()}>
    <h2>"How it works"</h2>
    <ul>
      <li>
        "A hundred thousand neighbors each start with 100 shells. No shell is ever made or lost."
      </li>
      <li>
        "In each round, everyone with shells walks off in a random direction, and bets with the first neighbor who isn't broke. They give up at a wall or a shut gate, or once they've tried as many doors as the reach allows."
      </li>
      <li>
        "The stake follows the district's custom, and is never more than the poorer partner has. Across a border, the smaller stake is used. A fair coin picks the winner."
      </li>
      <li>
        "Someone who's broke can't bet, so only a pot can bring them back. A pot is shared by its whole district, whatever walls run through it, and its odd shells go to members by lot."
      </li>
      <li>
        "The more shells there are in a place, the higher it stands. Zoom in, and slow the pace, to watch each bet."
      </li>
    </ul>
    <details>
      <summary>"Keys"</summary>
      <p>
        "Tab to the land to draw by keyboard. The arrows move the pointer, Shift and an arrow drags it, Enter clicks, and + and - zoom."
      </p>
      children()
    </details>
    <footer><button class="primary" on.click={on.close()}>"Back to the field"</button></footer>
  </dialog.Dialog>
}
