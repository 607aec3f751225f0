# A Field of Fair Bets

A hundred thousand neighbors start with 100 shells each, and bet them on fair tosses. Their wealth is drawn as sunlit terrain. An equal land is a green plain. As the bets go on, the sea covers the broke, and a few fortunes rise into glittering golden peaks. Beside the land are each district's Lorenz curve, its figures, and its Gini index over time. One press away are the accounts of up to six neighbors, and a count of how fairly the tosses fell.

    stet run     # serves it at http://127.0.0.1:8080, for a browser that has WebGPU
    stet prove   # proves the claims
    stet test    # runs the tests, which need Chromium and take some minutes
                 # with --scripts it also runs test/offline.py, which needs Python 3

## What you can do
- **Paint** six districts, and give each a custom: fixed stakes, proportional stakes, all in, a shared pot, or a jubilee that shares everything out now and then. Paint a pot over the peaks, and they melt.
- **Draw walls,** make gates in them, and open or shut the gates.
- **Zoom in** until each neighbor is a shell, and watch the stakes fly from the losers to the winners. Point at anyone to see what they have.
- **Follow up to six neighbors,** with the Follow tool, a district's "Richest" figure or "Follow anyone". Each gets a pin, a card with their account, and a line on a chart of fortunes.
- **Give someone a head start.** "Give a gift" on their card hands them 100, 1,000 or 10,000 shells, from the rest of their district.
- **Check the tosses.** "Were the tosses fair?" says how often the poorer partner has won.
- **Pause,** play one round, change the pace, or start everyone equal again on the same land.
- **Look back.** The chart of the Gini index shows the whole game, or only what's recent.
- **Choose a lesson.** There are five lands to start from, and each asks a question.
- **Come back to it.** The browser keeps each lesson's land as you left it, with its customs, reach and gates, until you reset it. The shells aren't kept, so each visit or change of lesson starts everyone equal. Undo and Redo cover the last 30 strokes since the lesson was opened.
- **Use only a keyboard.** Tab to the land. The arrows move the pointer, Shift and an arrow drags it, and Enter clicks. Press ? for the other keys.

Once the page has loaded, it needs no network.

## How the game goes
The brief left these open, so they're decided here. The owner has settled the reach, the dues, a pot's passing through walls, the sea and the chart.

- In each round, everyone takes a turn, row by row. Whoever has shells walks off in a random direction, and bets with the first neighbor who isn't broke. That's the one next door at first. They give up at a wall, at a shut gate, or after as many doors as the *reach*, which starts at 20. With a reach of 1 only next-door neighbors bet, and fortunes stay small.
- A stake in percent is of the poorer partner's shells, rounded up, and a fixed stake is cut to what they have. With a pot or a jubilee, the stake is 20%. Across a border, the smaller of the two customs' stakes is used.
- Someone who's broke can't bet, so only a pot, a jubilee or a gift brings them back.
- A pot is shared after each round's bets. A jubilee is a pot of everything, every 20 rounds times its amount. Dues are rounded down to whole shells, so in a pot of 1% someone with 99 shells pays nothing. A pot's odd shells go one each to members who are chosen by lot.
- A newly chosen custom begins at its usual amount, and choosing a lesson opens it at once.
- Every start is a new game, with a random seed of its own.
- A district is everyone of one color. Walls stop bets, but a pot is shared by its whole district, even one that's in pieces or has a wall through it.
- **Zooming, moving the view and scrolling never change the game or the land.** So a finger or a pen draws nothing until it lifts, or has slid more than 24 pixels from where it landed. If a second finger lands before that, anywhere on the page and however late, or the browser cancels the touch, it never draws. After that, a second finger on the land ends the stroke, which stays. The mouse draws at once.
- **A double click or tap does nothing but what was aimed at.** A press that comes within half a second of the last, and within 12 pixels of it by mouse or 30 by finger, is ignored unless it lands on the same control, with the same name. So two quick presses on a gift give two gifts, but on "Drop C" they drop only C, and on Pause they only pause. With Follow they pick one person. Keys always count.
- **On a phone that's held sideways, the whole land fits on the screen,** and there's always a strip at least 44 pixels across where a swipe scrolls the page and draws nothing.
- A swipe that begins on a slider only scrolls. A finger sets one by a tap, or by sliding along it.
- Tabs of one browser share their lands, and a change from another tab clears Undo.

## What the land and the chart show
- **The land never looks equal where most people are broke.** Someone who's broke is sea, and anyone else is land, even if it's only an islet. An islet can be smaller than its owner's cell, so a district that's 68% broke is nearly 80% water.
- Only the peak of a great fortune, which is over 1,000 shells, can cover the broke. Its volume follows its owner's shells, and it may spread over a wall. Such peaks cover about a fifth of a district where nearly everyone is broke.
- The land is higher, and the water paler, where there are more shells nearby. Land with few shells nearby is sand. The close-up shows who owns them.
- **"Whole game" always runs from round 0 to the latest count, and shows only counts that were really taken.** It's the view at first. It thins a long game to a fixed number of points, and keeps the highs, the lows and the gaps where a district was empty.
- "Recent" shows the last 480 counts. That's two minutes of play, or eight at the slow pace, and less if jubilees or gifts add many counts.
- **The chart has the count of each jubilee's own round, and of the round just before it,** at any pace, if anyone lives in its district. Thinning a long game may drop some of them from "Whole game". Counting changes nothing in the game.
- A round that's counted again, as after a gift or painting a paused game, keeps only its last count.
- Switching views changes nothing else. Whatever starts everyone equal clears both, and leaves the same one chosen.
- **A tiny district's figures follow their formulas, and not quite their labels.** If one of n people has everything, the Gini index is 1 - 1/n, which is 0.92 for 12 people. "Top 1%" counts a part of a person, so there it's 0.12 of the richest, and shows 12%.
- **Where everyone is broke, the Gini index is 0.00,** since they all have the same. The curve lies along "everyone equal", and "Top 1%" shows 1%. It's "Broke", at 100%, that tells this from a district where all are equally well off.
- The key says to zoom in only until the bets show plainly.

## Accounts, following and the tosses
- **Everyone has an account from round 0,** whether followed or not: tosses won and lost, shells won and lost in bets, dues paid, shares received with their odd shells, gifts received and given, and their best fortune at the end of a round, with the first round at which they had it. Painting never changes one.
- **Every account balances.** 100, plus shells won, less shells lost, plus shares, less dues, plus gifts received, less gifts given, is exactly what that person has.
- **Every toss is recorded once as a win and once as a loss,** for the two who really bet.
- **Following changes nothing.** From the same seed and land, the game is just as it was. Following isn't saved, and Undo ignores it.
- The Follow tool picks whoever the readout names as the pointer lifts, or at Enter, so a finger can slide to the right person. A pinch picks nobody.
- "Richest" picks whoever had the figure that it shows, and of several the first, row by row. "Follow anyone" draws among all who aren't followed, broke or not.
- A newcomer gets the first free letter from A to F, and keeps it until they're dropped. Picking them again shows their card. A seventh is refused, with a reason.
- A card's figures are all from the round that it names. Its district is where the person lives now.
- The fortune chart has each person from the round when following began. It shows only fortunes that they had at the end of a round, and thins a long line as "Whole game" does. Each step up is ten times the last, and being broke has a line of its own below 1.
- "Were the tosses fair?" counts the tosses between partners who were unequal just before the toss, under the district where the caller then lived. All six districts always have a row, so the rows add up. A share of no tosses is a dash.
- Whatever starts everyone equal clears the accounts, the fortune chart and these tallies. The same people stay followed, under the same letters.

## Gifts
A gift is paid in equal parts. The first three rules here say what happens when those can't be paid, and the owner has settled them, though a gift can ruin its givers.

- **Whoever can't afford their part gives all that they have,** and the others make up the difference, in equal parts. So the broke give nothing, and a gift can leave a giver broke.
- **Odd shells are paid one each by givers who are chosen by lot,** as a pot's are received. In the open field, a gift of 100 is one shell each from 100 people.
- **A gift is made in full or not at all.** If the rest of the district has too few shells, or nobody else lives there, it's refused with a reason, and nothing changes.
- The givers are everyone else who lives in the receiver's district when the button is pressed, whatever walls stand between them. **Nothing changes for anyone outside it.**
- A gift plays no round, and shows at once, even in a paused game. Gifts and "Play one round" take effect in the order that they were pressed.
- It belongs to the end of the round that was last played. It can set the receiver's best fortune at that round, and never lowers anyone's. Both charts take the figures after it for that round.
- **A gift changes no count of tosses, and no later coin.** Its lot isn't drawn from the game's seed. With no gifts, a seed's game is just as it was.
- Gifts aren't bets, dues or shares, and have a line of their own on the card.
- Whatever starts everyone equal clears them, even one that has only just been asked for. They aren't saved, and Undo ignores them.

## The rules that it keeps
These are proved, for any fortunes, customs, walls and reach. The files are in site/src/rules, unless a path is given. The *engine* is the part that runs the game and hands its figures to the page.

- **There are always 10,000,000 shells,** everyone starts with 100, and nobody has fewer than none (purses.stet, game.stet).
- **A round is its bets and then its pots, and nothing else.** Everyone has one turn, every bet is paid as it fell, and each pot that's due is shared once. Everyone's shells follow exactly from the coins, dice and lots that the round drew (game.stet).
- **A caller bets with the first neighbor along their route who has shells,** and finds nobody only if a wall, a shut gate, the rim or the end of the reach comes first. Partners live within the reach (bets.stet, walls.stet).
- **The stake is the one that the custom names,** or the smaller of two across a border. Pots and jubilees fall due when they should (customs.stet, bets.stet).
- **Nobody stakes more than the poorer partner owns.** The winner gains just what the loser pays, and nobody else's shells change. Someone who's broke gets nothing by betting (purses.stet, bets.stet, game.stet).
- **A toss favors neither side, wherever they live.** A round's possible draws come in pairs. From the same fortunes, whoever wins a bet under one draw of a pair loses the same stake to the same partner under the other (bets.stet).
- **A pot is shared evenly.** Each member pays their dues and gets the pot's even share, or one shell more. Nobody outside the district gains or loses by it. The lot for the odd shells favors no member: each wins one in the same number of its outcomes (purses.stet).
- **Every account balances,** and begins empty. 100, plus shells won, less shells lost, plus shares, less dues, plus gifts received, less gifts given, is what that person has. The figures that the engine hands over for a card are that person's own, all from one round, and balance too (purses.stet, site/src/engine.stet).
- **Every toss is recorded once as a win and once as a loss,** with its stake, for the two who really bet. Everyone's dues are recorded as they fell due. Changing the land changes no account or tally (game.stet, site/src/engine.stet).
- **A gift reaches its receiver in full, from the rest of their district.** No other person gains, and the givers' parts are equal to within a shell, except that someone who gives all they have may pay less. It's refused just when the givers have too little between them, and then nothing changes (gifts.stet, purses.stet, game.stet).
- **A gift's odd shells fall by the same fair lot as a pot's,** among the givers who can pay one. Only the splitting of a gift by a given lot is proved (gifts.stet). That each gift in play is split by a fresh, random lot is neither proved nor tested.
- **A gift changes nothing else.** Nobody outside the district has their shells, account or best fortune changed. It plays no round, and changes no count of tosses and no later coin. It's entered in the right people's accounts as a gift, and no bet, due or share ever is (game.stet). Later bets can still carry its shells over a border.
- **A best fortune** begins as 100 at round 0, and changes just when its owner has more than that at the end of a round, or on receiving a gift (game.stet).
- **A district's tally of tosses is exact.** It counts each toss that one of its people called, if the partners were unequal just before it, and whether the poorer one won (game.stet).
- **At most six people are followed, and none twice.** Only a seventh is refused. Everyone keeps their letter until they're dropped, and "Follow anyone" never picks someone who's already followed (site/src/party.stet).
- **Thinning a chart never makes up a point.** A line of the fortune chart or of "Whole game" has at most 512 points, and each is the last figure that it was given for that round. "Whole game" runs from round 0 to the latest count, and never joins two points across a count that found the district empty (site/src/trail.stet, site/src/history.stet, site/src/timeline.stet). That the charts are given the right figures, which points they keep, and drawing them are only tested.
- **The engine hands back a count for each jubilee's own round, and for the round before it,** if anyone lives in its district (site/src/engine.stet). That the counts are right, and reach the chart, is only tested.
- **Betting never carries a shell into or out of a place that's closed in** by walls and shut gates (game.stet). A pot or a gift can.
- **A wall from one corner to another has no gaps,** and building it opens no way through, though it walls up any gate on its line. Making a gate or erasing never changes open ground (walls.stet).
- **Dragging a tool changes only what it's for.** Once a drag has begun, only Paint changes who lives in which district, only Wall, Gate and Erase change the walls, and none changes a custom or the reach (site/src/tools.stet).
- **A land that's packed for saving unpacks just as it was** (sketch.stet). Writing it to the browser and reading it back are only tested.
- **A round can't crash** by an overflow or a bad index, short of 2^56 rounds or tosses. That doesn't cover counting the districts or showing the game. A card would fail once a total passed 2^63, which takes more than a century at 10,000,000 shells a round.

The proofs stop in three places.

- **At chance.** They take the coins, dice and lots as given, and say nothing of how likely each is. A toss is proved fair from given fortunes, but in play the earlier coins have made those fortunes, so it also rests on the coins' being independent. A lot is a 32-bit number's remainder, so one outcome can be likelier than another by up to 1 part in 42,000. The proofs also share with the code the functions that give each cell its coin, its dice and its route.
- **At the engine.** It's proved to play as many rounds as it's asked for, on the land that it was last given, to make the gift that it's given, and to hand back the game's own shells (site/src/engine.stet). Beyond it, the page's claims are only about the tools, who's followed and the charts' histories, and not about how the page calls them.
- **At the pointer.** Which cells and corners a stroke touches is worked out in floats, and isn't proved.

These are only tested.

- That the two draws of a pair come up equally often, and so do the routes and a lot's outcomes. That a toss is independent of other tosses and of the choice of partner, that rounds and games differ from one another, and that in play no wealth, place or district wins more than half of its bets. Those tests are statistical.
- That each start draws a new seed and keeps the land, and that the customs, the reach, the gates, the tools, Undo and Redo reach the game. That a land outlasts a reload, another lesson and another tab, that the keyboard draws as the mouse does, and that the page works once its server has gone.
- That a pinch or a canceled touch leaves one seed's game just as it would have been, with every tool, and that a finger's tap or stroke draws what the mouse's does. Touch is only emulated, and a pen is untried.
- That a second click on any button, or a second tap on the land with Follow, does nothing that wasn't aimed at, and that quick presses on a button that stays the same each count.
- That the land fits a touch screen of 88 sizes with room to swipe, and that on three sideways phones swipes reach everything. That a swipe from any of the toolbar's controls changes nothing.
- That the brush paints what it covers, which is compared with a plain formula. That a fill stops where it should, that gates are made and walls erased under the pointer, that a wall keeps close to its line and stands nowhere else, even if the pointer leaves the land, and that the lessons make the land that they should.
- That the stakes which fly in the close-up are the bets that were made.
- The census, whose counts, Lorenz curve and Gini index are compared with slow, plain versions, and the words, figures and charts on the page.
- That thinning keeps a line's two ends, and a high and a low within a 64th of the chart of every count. That "Recent" has the last 480 counts, that mouse, touch and keyboard switch views, and that each start clears both.
- That following changes nothing: 600 rounds end with the same shells, accounts, bests and tallies with and without it, and one seed's game is compared with what it was before there were accounts.
- That each way of picking finds the right person, by mouse, touch and keyboard, that the pins are on them, and that Undo, saving and each start treat them as they should. The cards, the fortune chart and the table of tosses are read back from the page, at a laptop's size and a phone's.
- That a card's buttons give the right gift to the right person, by mouse, touch and keyboard, in the order of the presses and in the district of that moment. That the land, the cards, the figures and both charts then show it, and that Undo, saving and a start treat it as they should.
- That with no gifts one seed's game is just as it was, and that those with a head start still win half of their tosses.
- The picture. site/src/stage.tests compares the sea with who's broke, both person by person and district by district. site/src/app.tests looks for the plain, peaks, stars, borders, walls, gates, shells and flying stakes. They use a GPU that's drawn in software, and nobody has timed the page on a real one.

Three rules are checked at run time: that a game's counts never go back to an earlier round, that the land has a home for every cell, after Undo has put them back, and that a saved land is well formed. If a saved land isn't, every lesson starts from its own land again.

## Speed
"Five customs" keeps the fast pace, at 239 rounds a second, with six people followed. It did the same before there were accounts or gifts, and plays 238 with a jubilee every 20 rounds. With the pace's limit taken off, it plays 85% or more as many rounds as it did before accounts: about 590 a second over the first 2,000, against 635. A gift in the open field shows on its card in about 25 ms, and a run of them takes about 11 ms each. Those were measured on the built page, in Chromium with no GPU.

## The code
- site/src/rules has the game, with nothing of the page in it. Start with game.stet.
- site/src/picture has the shaders. Start with scene.stet.
- The rest of site/src is the page. world.stet has its state, saves the lands, and plays the rounds as Wasm in a worker. history.stet keeps the counts for the Gini chart, following.stet has who's followed, and presses.stet screens double clicks and taps for the whole page.

The page uses Stet's look, icons, data table, dialog, tabs, toasts, tooltips, shortcuts, gestures, storage, undo and zoom buttons. It leaves out `Zoomable` itself, which enlarges a finished picture and pans at every drag, since here the GPU draws the land afresh at each scale and a drag paints. It leaves out extra/panes, since the report has a natural width and has to go below the land on a phone. Stet has no part for charts, so those are plain SVG.
