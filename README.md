# A Field of Fair Bets

A hundred thousand neighbors start with 100 shells each, and bet them on fair tosses. Their wealth is drawn as sunlit terrain. An equal land is a green plain. As the bets go on, the sea covers the poor, and a few fortunes rise into glittering golden peaks. Beside the land are each district's Lorenz curve, its figures, and its Gini index over time.

    stet run     # serves it at http://127.0.0.1:8080, for a browser that has WebGPU
    stet prove   # proves the claims
    stet test    # runs the tests, which need Chromium and take some minutes

## What you can do
- **Paint** six districts, and give each a custom: fixed stakes, proportional stakes, all in, a shared pot, or a jubilee that shares everything out now and then. Paint a pot over the peaks, and they melt.
- **Draw walls,** make gates in them, and open or shut the gates.
- **Zoom in** until each neighbor is a shell, and watch the stakes fly from the losers to the winners. Point at anyone to see what they have.
- **Pause,** play one round, change the pace, or start everyone equal again on the same land.
- **Choose a lesson.** There are five lands to start from, and each asks a question.

## How the game goes
The brief left these open, so they're decided here.

- In each round, everyone with shells walks off in a random direction, and bets with the first neighbor who isn't broke. That's the one next door at first. They give up at a wall, at a shut gate, or after as many doors as the *reach*, which starts at 20. With a reach of 1 only next-door neighbors bet, and fortunes stay small.
- A stake in percent is of the poorer partner's shells, rounded up. Across a border, the smaller of the two customs' stakes is used.
- Someone who's broke can't bet, so only a pot or a jubilee brings them back.
- Dues for a pot are rounded down. A pot's odd shells go one each to members who are chosen by lot.
- A district is everyone of one color. Walls stop bets, but a pot is shared by its whole district, even one that's in pieces or has a wall through it.
- A peak's volume follows its owner's shells, so it spreads over poorer neighbors, and even over a wall. The height of a place shows the shells near it. The close-up shows who owns them.

## The rules that it keeps
These are proved, for any fortunes, customs and walls. The files are in site/src/rules.

- **There are always 10,000,000 shells,** and nobody has fewer than none. Only `Purses` can move a shell (purses.stet).
- **A pot is shared evenly.** Each member pays their dues and gets the pot's even share, or one shell more. Nobody outside the district gains or loses by it (purses.stet).
- **Nobody stakes more than the poorer partner owns.** The winner gains just what the loser pays, and nobody else's shells change (purses.stet, bets.stet).
- **A toss favors neither side, wherever they live.** A round's possible draws come in pairs. From the same fortunes, whoever wins a bet under one draw of a pair loses the same stake to the same partner under the other (bets.stet).
- **Betting never carries a shell into or out of a place that's closed in** by walls and shut gates (game.stet).
- **Partners live within the reach,** and someone with shells who has an open way to a neighbor with shells on every side always finds a bet (bets.stet).

These are only tested.

- That the two draws of a pair come up equally often, and that a toss is independent of other tosses and of the choice of partner. Those tests are statistical.
- That each custom names the stake that it says, that pots and jubilees fall due when they should, and that the odd shells go to each member equally often.
- That a wall which you draw has no gaps, and that the tools and the lessons make the land that they should.
- The census, whose Gini index is compared with a slow, plain formula, and the words and figures on the page.
- The picture. site/src/app.tests looks for the plain, the sea, peaks, stars, borders, walls, gates, shells and flying stakes. It uses a GPU that's drawn in software, and nobody has timed the page on a real one.

## The code
- site/src/rules has the game, with nothing of the page in it. Start with game.stet.
- site/src/picture has the shaders. Start with scene.stet.
- The rest of site/src is the page. world.stet has its state, and plays the rounds as Wasm in a worker.

The page uses Stet's look, icons, data table, dialog, tooltips, shortcuts, gestures, undo and zoom buttons. It leaves out `Zoomable` itself, which enlarges a finished picture and pans at every drag, since here the GPU draws the land afresh at each scale and a drag paints. It leaves out extra/panes, since the report has a natural width and has to go below the land on a phone. Stet has no part for charts, so those are plain SVG.
