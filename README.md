# A Field of Fair Bets

A hundred thousand neighbors start with 100 shells each, and bet them on fair tosses. Their wealth is drawn as sunlit terrain. An equal land is a green plain. As the bets go on, the sea covers the poor, and a few fortunes rise into glittering golden peaks. Beside the land are each district's Lorenz curve, its figures, and its Gini index over time.

    stet run     # serves it at http://127.0.0.1:8080, for a browser that has WebGPU
    stet prove   # proves the claims
    stet test    # runs the tests, which need Chromium and take some minutes

## What you can do
- **Paint** six districts, and give each a custom: fixed stakes, proportional stakes, all in, a shared pot, or a jubilee that shares everything out now and then. Paint a pot over the peaks, and they melt.
- **Draw walls,** make gates in them, and open or shut the gates.
- **Zoom in** until each neighbor is a shell, and watch the stakes fly from the losers to the winners. Point at anyone to see what they have.
- **Pause,** play one round, change the pace, or start everyone equal again on the same land.
- **Choose a lesson.** There are five lands to start from, and each asks a question.

## How the game goes
The brief left these open, so they're decided here.

- In each round, everyone takes a turn, row by row. Whoever has shells walks off in a random direction, and bets with the first neighbor who isn't broke. That's the one next door at first. They give up at a wall, at a shut gate, or after as many doors as the *reach*, which starts at 20. With a reach of 1 only next-door neighbors bet, and fortunes stay small.
- A stake in percent is of the poorer partner's shells, rounded up, and a fixed stake is cut to what they have. With a pot or a jubilee, the stake is 20%. Across a border, the smaller of the two customs' stakes is used.
- Someone who's broke can't bet, so only a pot or a jubilee brings them back.
- A pot is shared after each round's bets. A jubilee is a pot of everything, every 20 rounds times its amount. Dues are rounded down. A pot's odd shells go one each to members who are chosen by lot.
- Every start is a new game, with a random seed of its own.
- A district is everyone of one color. Walls stop bets, but a pot is shared by its whole district, even one that's in pieces or has a wall through it.
- A peak's volume follows its owner's shells, so it spreads over poorer neighbors, and even over a wall. The height of a place shows the shells near it. The close-up shows who owns them.

## The rules that it keeps
These are proved, for any fortunes, customs, walls and reach. The files are in site/src/rules.

- **There are always 10,000,000 shells,** everyone starts with 100, and nobody has fewer than none. Only `Purses` can move a shell (purses.stet, game.stet).
- **A round is its bets and then its pots, and nothing else.** Everyone has one turn, every bet is paid as it fell, and each pot that's due is shared once. The claim gives each purse exactly, from the coins, dice and lots that the round drew (game.stet).
- **A caller bets with the first neighbor along their route who has shells,** and finds nobody only if a wall, a shut gate, the rim or the end of the reach comes first. Partners live within the reach (bets.stet, walls.stet).
- **The stake is the one that the custom names,** or the smaller of two across a border. Pots and jubilees fall due when they should (customs.stet, bets.stet).
- **Nobody stakes more than the poorer partner owns.** The winner gains just what the loser pays, and nobody else's shells change. Someone who's broke gets nothing by betting (purses.stet, bets.stet, game.stet).
- **A toss favors neither side, wherever they live.** A round's possible draws come in pairs. From the same fortunes, whoever wins a bet under one draw of a pair loses the same stake to the same partner under the other (bets.stet).
- **A pot is shared evenly.** Each member pays their dues and gets the pot's even share, or one shell more. Nobody outside the district gains or loses by it. A lot has as many outcomes as there are members, and every member gets an odd shell under the same number of them (purses.stet).
- **Betting never carries a shell into or out of a place that's closed in** by walls and shut gates (game.stet).
- **A wall from one corner to another has no gaps,** and building it pulls nothing down. Making a gate or erasing never changes open ground (walls.stet).
- **A round can't crash** by an overflow or a bad index, short of 2^56 rounds.

The proofs stop in three places.

- **At chance.** They take the coins, dice and lots as given, and say nothing of how likely each is. They also share with the code the functions that give each cell its coin, its dice and its route.
- **At the engine.** It's proved to play as many rounds as it's asked for, on the land that it was last given, and to hand back the game's own shells (site/src/engine.stet). Nothing on the page beyond it is proved.
- **At the pointer.** Which cells and corners a stroke touches is worked out in floats, and isn't proved.

These are only tested.

- That the two draws of a pair come up equally often, and so do the routes and a lot's outcomes. That a toss is independent of other tosses and of the choice of partner, and that rounds and games differ from one another. Those tests are statistical.
- That each start draws a new seed and keeps the land, and that the customs, the reach, the gates, the tools and Undo reach the game.
- That the brush paints what it covers, which is compared with a plain formula. That a fill stops where it should, that gates are made and walls erased under the pointer, that a wall keeps close to its line, and that the lessons make the land that they should.
- That the stakes which fly in the close-up are the bets that were made.
- The census, whose counts, Lorenz curve and Gini index are compared with slow, plain versions, and the words, figures and charts on the page.
- The picture. site/src/app.tests looks for the plain, the sea, peaks, stars, borders, walls, gates, shells and flying stakes. It uses a GPU that's drawn in software, and nobody has timed the page on a real one.

One rule is checked at run time: that the land has a home for every cell, after Undo has put them back.

## The code
- site/src/rules has the game, with nothing of the page in it. Start with game.stet.
- site/src/picture has the shaders. Start with scene.stet.
- The rest of site/src is the page. world.stet has its state, and plays the rounds as Wasm in a worker.

The page uses Stet's look, icons, data table, dialog, tooltips, shortcuts, gestures, undo and zoom buttons. It leaves out `Zoomable` itself, which enlarges a finished picture and pans at every drag, since here the GPU draws the land afresh at each scale and a drag paints. It leaves out extra/panes, since the report has a natural width and has to go below the land on a phone. Stet has no part for charts, so those are plain SVG.
