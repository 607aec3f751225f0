// The rules of the game, for whoever asks.
import widgets/dialog

pub view Help(children: view(), on.close) {
  <dialog.Dialog class="help" aria-label="How it works" on.close={on.close()}>
    <h2>"How it works"</h2>
    <ul>
      <li>
        "A hundred thousand neighbors each start with 100 shells. No shell is ever made or lost."
      </li>
      <li>
        "In each round, everyone with shells walks off in a random direction, and bets with the first neighbor who isn't broke. They give up at a wall or a shut gate, or once they've tried as many doors as the reach allows."
      </li>
      <li>
        "The stake follows the district's custom, and is never more than the poorer partner has. Across a border, the smaller stake is used. A fair coin picks the winner."
      </li>
      <li>
        "Someone who's broke can't bet, so only a pot can bring them back. A pot is shared by its whole district, whatever walls run through it. Dues are rounded down to whole shells, so at 1% someone with 99 pays nothing. A pot's odd shells go to members by lot."
      </li>
      <li>
        "Someone who's broke is sea, and anyone with a shell is land, so green doesn't always mean equal. The more shells there are nearby, the paler the water and the higher the land, from sand through grass to rock."
      </li>
      <li>
        "A great fortune, of over 1,000 shells, rises toward a golden peak, which may cover broke neighbors and spread over a wall. Zoom in, and slow the pace, to see each neighbor's shells and bets."
      </li>
    </ul>
    <details>
      <summary>"Keys"</summary>
      <p>
        "Tab to the land to draw by keyboard. The arrows move the pointer, Shift and an arrow drags it, Enter clicks, and + and - zoom."
      </p>
      children()
    </details>
    <footer><button class="primary" on.click={on.close()}>"Back to the field"</button></footer>
  </dialog.Dialog>
}
