# A Field of Fair Bets

This page lets a teacher show how fair bets can still produce unequal fortunes. A hundred thousand neighbors start equal, and bet their shells on fair tosses. Their wealth is drawn as terrain, which begins as a green plain. The sea then covers the broke, and a few fortunes rise into golden peaks. The class paints districts with different customs, draws walls and gates between them, and compares the results in the charts beside the land.

## Running it

    stet run     # serves the page at http://127.0.0.1:8080, for a browser that has WebGPU
    stet prove   # proves the claims
    stet test    # runs the tests, which need Chromium and take about ten minutes

`stet test --scripts` also runs test/offline.py, which needs Python 3. It checks that once the page has loaded, it needs no network.

## A first lesson
Every game is different, but these steps give much the same figures each time. A test follows them.

1. Press Pause, and choose "An open field" from the list of lessons. The table shows a Gini index of 0.00, and the richest neighbor has 100 shells. Ask the class what fair bets will do to them.
2. Press Fast, and pause at about round 1,000. About 98% are now broke, and the index is over 0.99, though there are still 10,000,000 shells.
3. Press the figure under "Richest". That neighbor has over 10,000 shells, but their card shows that they won only about half of their tosses. The table below it shows that the poorer partner won half of the time.
4. Press "Districts", pick up Fill, and click on the land. Everyone now lives in Jade, which shares a pot of 3%. Press Play, and the peaks melt. After 200 rounds nobody is broke, and the index is about 0.4.

There are five lessons, and each asks a question. The header can also play one round, change the pace, or start everyone equal again. Press ? on the page for its help and its keys.

## The rules
Each rule is listed as proved or as only tested. A proved rule holds for any fortunes, customs, walls and reach. The *engine* is the part that runs the game and hands its figures to the page.

### Bets
These are proved.

- Everyone starts with 100 shells. There are always 10,000,000, and nobody has fewer than none.
- A round is its bets and then its pots. Everyone's shells follow exactly from the coins, dice and lots that it drew.
- Everyone has one turn, row by row. Whoever has shells walks off in a random direction, and bets with the first neighbor who isn't broke. They give up only at a wall, a shut gate or the rim, or after as many doors as the *reach*.
- The district's custom sets the stake. A stake in percent is of the poorer partner's shells, rounded up, a fixed stake is cut to what they have, and "All in" is all of it. With a pot or a jubilee the stake is 20%. Across a border, the smaller stake is used.
- Nobody stakes more than the poorer partner owns, so only a pot, a jubilee or a gift brings back someone who's broke. The winner gains just what the loser pays, and nobody else's shells change.
- A toss favors neither side, wherever they live. A round's possible draws come in pairs, and from the same fortunes, whoever wins a bet under one draw of a pair loses that bet under the other.
- Betting never carries a shell into or out of a place that's closed in by walls and shut gates.
- A round can't crash by an overflow or a bad index, short of 2^56 rounds or tosses.

These are only tested.

- Every start is a new game, with a random seed of its own, and "Start equal" keeps the land. A seed and a land always give the same game.
- The reach starts at 20, except in "Only next door". There it's 1, and fortunes stay small.

### Pots and jubilees
A district is everyone of one color, even if it's in pieces or has a wall through it. There are six. These are proved.

- A pot is shared after each round's bets. A jubilee is a pot of everything, every 20 rounds times its amount.
- Dues are rounded down to whole shells, so in a pot of 1% someone with 99 shells pays nothing.
- Every member gets the pot's even share, whatever walls stand between them, and nobody else gains or loses by it.
- The odd shells go one each to members who are chosen by lot. Each member is chosen in the same number of the lot's outcomes.

### Gifts
A card's buttons give that neighbor 100, 1,000 or 10,000 shells. These are proved.

- The givers are everyone else in the receiver's district, whatever walls stand between them. Nobody outside it has their shells, account or best fortune changed.
- The givers pay equal parts, to within a shell. Splitting a gift by a given lot places the odd shells as fairly as a pot's. Whoever can't afford their part gives all that they have, and the others make up the difference. So the broke give nothing, and a gift can leave a giver broke.
- A gift is made in full or not at all. It's refused just when the givers have too little between them, or there are none, and then nothing changes.
- A gift plays no round, and changes no count of tosses and no later coin. It belongs to the end of the last round, and never lowers anyone's best fortune.

These are only tested.

- Each gift in play is split by a fresh lot, which isn't drawn from the game's seed. It comes from the district where its receiver lives when the button is pressed. A refusal gives its reason.
- A gift shows at once on the land, the cards, the figures and both charts, even in a paused game. Gifts and "Play one round" take effect in the order that they were pressed.
- Those with a head start still win half of their tosses.

### Accounts and tosses
Everyone has an account, whether followed or not. These are proved.

- Every account begins empty, and always balances. 100, plus shells won, less shells lost, plus shares, less dues, plus gifts received, less gifts given, is exactly what that person has.
- Every toss is recorded once as a win and once as a loss, with its stake, for the two who really bet. Dues, shares with their odd shells, and gifts are each recorded as what they are.
- A best fortune begins as 100 at round 0. It changes just when its owner has more than that at the end of a round, or on receiving a gift, and it keeps the first round at which they had it.
- "Were the tosses fair?" counts each toss between partners who were unequal just before it, and whether the poorer one won. It goes under the district where the caller, who walked, then lived.
- Changing the land changes no account or count of tosses.
- The figures that the engine hands over for a card are that person's own, and are all from one round.

These are only tested.

- A card shows those figures with their round, has a line of its own for gifts, and names the district where the person lives now.
- All six districts always have a row in the table of tosses, so the rows add up. A share of no tosses is a dash.

### Following
Each neighbor who's followed has a lettered pin, a card and a line on the fortune chart. These are proved.

- At most six people are followed, and none twice. Only a seventh is refused, and everyone keeps their letter until they're dropped.
- "Follow anyone" never picks someone who's already followed.

These are only tested.

- Following changes nothing in the game.
- The Follow tool picks whoever the readout names as the pointer lifts, or at Enter, so a finger can slide to the right person. "Richest" picks whoever had the figure that it shows, and of several the first, row by row. "Follow anyone" draws among all the rest, broke or not.
- A newcomer gets the first free letter from A to F, and picking them again shows their card. A seventh's refusal gives its reason.

### Figures and charts
These are proved.

- A line of the fortune chart, or of the Gini chart's "Whole game", is thinned to at most 512 points, and none is made up. Each is the last figure that the line was given for its round, which may be counted again after a gift or a stroke.
- "Whole game" runs from round 0 to the latest count, and never joins two points across a count that found the district empty.
- The engine hands back a count for each jubilee's own round, and for the round before it, if anyone lives in its district.

These are only tested.

- The Lorenz curves and the table's figures agree with slow, plain versions, and the charts draw the right figures.
- Thinning keeps a line's two ends, and a high and a low within a 64th of the chart of every count.
- The Gini chart opens on "Whole game". "Recent" shows the last 480 counts, which is two minutes of play, or eight at the slow pace, and less if jubilees or gifts add many. Switching views changes nothing else.
- A jubilee's two counts reach the chart at any pace, though thinning may drop them from "Whole game". Counting changes nothing in the game.
- The fortune chart has each person from the round when following began, and shows only fortunes that they had at the end of a round. Each step up is ten times the last, and being broke has a line of its own below 1.
- A tiny district's figures follow their formulas, and not quite their labels. If one of n people has everything, the Gini index is 1 - 1/n, which is 0.92 for 12 people. "Top 1%" counts a part of a person, so there it shows 12%.
- Where everyone is broke, the index is 0.00, the curve lies along "everyone equal", and "Top 1%" shows 1%. Only "Broke", at 100%, tells this from a district where all are equally well off.

### Drawing, saving and starting again
These are proved.

- A wall from one corner to another has no gaps. Building it opens no way through, though it walls up any gate on its line. Making a gate or erasing never changes open ground.
- Once a drag has begun, only Paint changes who lives in which district, only Wall, Gate and Erase change the walls, and no tool changes a custom or the reach.
- A land that's packed for saving unpacks just as it was.

These are only tested.

- Each tool works on the cells and corners that are under the pointer, and every change to the land reaches the game. A newly chosen custom begins at its usual amount.
- Undo and Redo cover the last 30 strokes since the lesson was opened.
- The browser keeps each lesson's land, with its customs, reach and gates, until you reset it. Tabs of one browser share their lands, and a change from another tab clears Undo.
- Shells, gifts and following aren't saved, and Undo ignores them.
- Everyone starts equal at each visit, at "Start equal", at a reset, and as soon as a lesson is chosen. That clears the accounts, the counts of tosses, both charts and any gift, even one that has only just been asked for. Short of a new visit, the same people stay followed under the same letters, and the Gini chart keeps its view.

### Mouse, touch and keyboard
These are only tested. Touch is only emulated, and a pen is untried.

- Zooming, moving the view and scrolling never change the game or the land, and a pinch picks nobody.
- The mouse draws at once. A finger or a pen draws nothing until it lifts, or has slid more than 24 pixels from where it landed. It never draws if the browser cancels it before that, or if a second finger is anywhere on the page, whether resting there or landing however late. Once a stroke has begun, a canceled touch or a second finger on the land ends it, and it stays.
- A double click or tap does nothing but what was aimed at. A press within half a second of the last, and within 12 pixels by mouse or 30 by finger, is ignored unless it lands on the same control, with the same name. So two quick presses on a gift give two gifts, but on "Drop C" they drop only C, on Pause they only pause, and with Follow they pick one person. Keys always count.
- The whole land fits on a phone, even one that's held sideways, and leaves a strip at least 44 pixels across where a swipe scrolls the page.
- A swipe that begins on a slider only scrolls. A finger sets one by a tap, or by sliding along it.
- The keyboard can do what the mouse does. Tab to the land, and then the arrows move the pointer, Shift and an arrow drags it, and Enter clicks.

### The picture
None of this is proved. The tests sample its colors on a GPU that's drawn in software, and don't judge its finer shades.

- The land never looks equal where most people are broke. Someone who's broke is sea, and anyone else is land. An islet can be smaller than its owner's cell, so a district that's 68% broke is nearly 80% water.
- Only the peak of a fortune of over 1,000 shells can cover the broke. Its volume follows its owner's shells, and it may spread over a wall. Such peaks cover about a fifth of a district where nearly everyone is broke.
- The land is higher, and the water paler, where there are more shells nearby. Land with few shells nearby is sand.
- Pointing at anyone shows what they have. From close by, each neighbor is a shell, and the stakes fly from the losers to the winners. The key says to zoom in only until those show plainly.
- The districts' names are hidden during a stroke, and from the second "Zoom in" on.

## Where the proofs stop
- **They stop at chance.** They take the coins, dice and lots as given, and share with the code the functions that give each cell its coin, its dice and its route. Only statistical tests say that the outcomes are equally likely, that tosses are independent of one another and of the choice of partner, and that in play no wealth, place or district wins more than half of its bets. A lot is a 32-bit number's remainder, so one outcome can be likelier than another by up to 1 part in 42,000.
- **They stop at the engine.** It's proved to play the rounds that it's asked for, on the land that it was last given, to make the gift that it's given, and to hand back the game's own shells. How the page calls it, the tools and the charts is only tested. Counting the districts and showing the game aren't proved free of crashes, and a card would fail once a total passed 2^63, which takes over a century.
- **Three rules are checked only at run time.** A game's counts never go back to an earlier round, the land has a home for every cell after an Undo, and a saved land is well formed. If a saved land isn't, every lesson starts from its own land again.

## Speed
"Five customs" keeps the fast pace, at 239 rounds a second, with six people followed and even with a jubilee every 20 rounds. "How large a pot?" plays about 190. A gift in the open field shows on its card in about 16 ms, and a run of them takes about 9 ms each. Those were measured on the built page, in Chromium with no GPU. Nobody has timed it with a real one.

## The code
- site/src/rules has the game and most of the claims, with nothing of the page in it. Start with game.stet.
- site/src/picture has the shaders. Start with scene.stet.
- The rest of site/src is the page. world.stet holds what it shows, shelf.stet saves the lands, and playing.stet runs engine.stet as Wasm in a worker. pointing.stet and steering.stet take the pointers and the keys, and presses.stet filters double presses. The page's other claims are in tools.stet, party.stet, history.stet and timeline.stet.
- site/src/helpers has the steps that the page's tests share.

The page uses Stet's look, icons, data table, dialog, tabs, toasts, tooltips, shortcuts, gestures, storage, undo and zoom buttons. It leaves out `Zoomable` itself, which enlarges a finished picture and pans at every drag, since here the GPU draws the land afresh at each scale and a drag paints. It leaves out extra/panes, since the report has a natural width and has to go below the land on a phone. Stet has no part for charts, so those are plain SVG.
