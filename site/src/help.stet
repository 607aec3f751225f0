// The rules of the game, for whoever asks.
import widgets/dialog

pub view Help(children: view(), on.close) {
  <dialog.Dialog class="help" aria-label="How it works" on.close={on.close()}>
    // Otherwise the focus would go to "Keys", and the help would open at its end.
    <h2 tabindex="-1" autofocus>"How it works"</h2>
    <ul>
      <li>
        "A hundred thousand neighbors each start with 100 shells. No shell is ever made or lost."
      </li>
      <li>
        "In each round, everyone with shells walks off in a random direction, and bets with the first neighbor who isn't broke. They give up at a wall or a shut gate, or once they've tried as many doors as the reach allows."
      </li>
      <li>
        "The stake follows the district's custom, and is never more than the poorer partner has. Across a border, the smaller stake is used. A fair coin picks the winner."
      </li>
      <li>
        "Someone who's broke can't bet, so only a pot or a gift can bring them back. A pot is shared by its whole district, whatever walls run through it. Dues are rounded down to whole shells, so at 1% someone with 99 pays nothing. A pot's odd shells go to members by lot."
      </li>
      <li>
        "Someone who's broke is sea, and anyone with a shell is land, so green doesn't always mean equal. The more shells there are nearby, the paler the water and the higher the land, from sand through grass to rock."
      </li>
      <li>
        "A great fortune, of over 1,000 shells, rises toward a golden peak, which may cover broke neighbors and spread over a wall. Zoom in, and slow the pace, to see each neighbor's shells and bets."
      </li>
    </ul>
    <h3>"Following people"</h3>
    <ul>
      <li>
        "Everyone has an account from round 0, whether they're followed or not. It always balances: 100, plus shells won, less shells lost, plus shares from pots and jubilees, less dues, plus gifts received, less gifts given, is just what they have. Painting never changes it."
      </li>
      <li>
        "You can follow up to six people. Use the Follow tool on the land, press a district's Richest figure, or press Follow anyone to pick by lot. Each has a lettered pin until you drop them. Following changes nothing in the game, and isn't saved. Undo ignores it."
      </li>
      <li>
        "Under People and tosses, press a letter for that person's card. It has their account, the share of tosses they won, and their best fortune at the end of a round. The chart has each fortune from the round when you began to follow it. Each step up is ten times as many shells, and the lowest line is being broke."
      </li>
      <li>
        "“Were the tosses fair?” counts the tosses between unequal partners, and how often the one who was poorer just before the toss won it. A toss counts in the district where its caller, the one who walked, then lived. Fair tosses come near 50%, and the nearer the more there are."
      </li>
      <li>
        "Starting equal clears the accounts, the chart and those counts. The same people stay followed, so you can watch them live another life."
      </li>
    </ul>
    <h3>"Gifts"</h3>
    <ul>
      <li>
        "Would a head start have saved them? Give a gift, on a card, hands that person 100, 1,000 or 10,000 shells. The rest of their district chips in, in equal parts, whatever walls run through it. Nobody outside it pays."
      </li>
      <li>
        "Whoever can't afford their part gives all they have, and the others make up the difference. Odd shells are paid by lot. If the rest of the district has too few shells, no gift is made."
      </li>
      <li>
        "A gift is made at once, paused or playing, and plays no round. It belongs to the end of the last round, so it can set a best fortune, and the charts show that round as the gift left it. It isn't a bet, and the tosses stay as fair as before."
      </li>
      <li>"Starting equal clears the gifts. They aren't saved, and Undo ignores them."</li>
    </ul>
    <details>
      <summary>"Keys"</summary>
      <p>
        "Tab to the land to draw by keyboard. The arrows move the pointer, Shift and an arrow drags it, Enter clicks, and + and - zoom."
      </p>
      children()
    </details>
    <footer><button class="primary" on.click={on.close()}>"Back to the field"</button></footer>
  </dialog.Dialog>
}
