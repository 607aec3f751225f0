# Reviews

## 2027-01-09, again: gestures, drawing and the picture (7ce4762)
Three bugs, all by touch. The total of shells never came out wrong. The earlier review, below, is still open.

### Bug 1: a pinch to zoom moves shells, though its stroke is "taken back"
- **Input.** On a touch screen of 1024 by 768, play "An open field" past round 900, and choose the steady pace. Keep the tool and district that the page opens with, Paint and Jade. Press Pearl's "Richest", and pinch to zoom in on their pin, with the second finger landing 50 ms after the first.
- **Right answer.** Only the view changes, as it does with Move in hand. README.md says that such a stroke is "taken back as the start of a pinch". The class has painted no pot, so nobody pays dues and the broke stay broke.
- **What it did.** The land is all Pearl again and Undo is off, with no notice. But the card says "Paid 1,971 in dues and received 3 in shares", and "Broke" fell from 98% to 97%. Dues were paid in five tries of five. A phone's size, with 21 ms between the fingers, took "Broke" from 98% to 96%, and gave Jade a count in "Were the tosses fair?".
  - With Fill in hand, "Broke" fell from 98% to 51% or less, in five tries of five. At the fast pace, with 85 ms between the fingers, the Gini index fell from over 0.99 to 0.92, and the chart kept a point for Jade.
  - With Erase in hand, shells leave or enter a closed town. In "Five customs", shut the gates, start equal, and pinch on Amber's wall. The wall is whole afterwards, but Amber's 540,000 shells were 540,022, 539,975 and 539,984 in three tries.

### Bug 2: on a phone held sideways, the land can fill the screen, and then the page can't be scrolled
- **Input.** On a touch screen of 844 by 390, or 740 by 360, flick up from the lesson's question, to bring the land into view. The page stops about 170 pixels down. Then swipe, to reach the tools or go back to the top.
- **Right answer.** There's a way to reach the tools, the report and Pause. The ticket says that "it all works on a phone".
- **What it did.** The land covers the whole screen, with no control in sight. No swipe moved the page, up or down, even at the screen's edge. Each painted Jade instead, and four took it from 7,434 people to 26,249. A reload came back to the same place, with the paint saved and Undo cleared. Turning the phone upright gets out. Flicks that stop a little sooner or later leave a strip of the page to drag.

### Bug 3: a double tap with Follow changes the land's rules
- **Input.** On a touch screen of 390 by 844, open "Five customs", pick up Follow, and scroll to the top. Tap twice at (97, 332) on the screen, 150 ms apart. That's the north of Jade's town.
- **Right answer.** One person is followed, and that's all. README.md says that following changes nothing.
- **What it did.** The page jumped down at the first tap, and the second shut every gate, in four tries of four. A double tap at (244, 458) changed Jade's pot from 3% to 26%. The change is saved, and Undo doesn't cover it. Most other places did no harm.

### For the owner to decide
1. **A district where everyone is broke is shown as perfectly equal.** Azure, painted on 12 people at sea, had a Gini index of 0.00, a curve along "everyone equal", and a "Top 1%" that held 1% of its 0 shells. The code means it, but neither README.md nor the help says so.
2. **Trying another custom loses the amount.** In "Does caution help?", Down and then Up in Pearl's list of customs left its stakes at 20%, where they had been 5%. The lesson's question still names 5%, and Undo doesn't cover it.
3. **One key can end a game.** While the list of lessons has the focus, Down, A, D or H opens another lesson at once. The game and Undo are gone, with no question asked. Letters that are shortcuts are safe there.

### What was tried
It was the built page in Chromium, with mouse, key and emulated touch events. Nobody has yet tried a real phone or GPU. These found nothing:

- 600 random strokes, Undos, Redos, zooms and switches of the gates. After each, the saved land matched a separate model of Undo's last 30 strokes, and at every 50th the table's head counts matched that land.
- Four freehand loops of wall, one of them over the land's corner, each filled with its own district. Each kept exactly its shells for 2,000 rounds.
- The picture, on a GPU drawn in software: 3,000 rounds at a reach of 40, a pot over the whole sea, and the closest zoom. It came back after its GPU was taken away, and windows from 200 by 2000 to 3840 by 2160 raised no error.
- A reload just after a stroke, Back after another tab had painted, a frozen tab, all five lands saved, and storage that's blocked, which the page reports.
- Shortcuts behind the dialogs, with capitals, and after the focused button was disabled. Arrow keys on the sliders and in the help.

## 2027-01-09, after gifts (8acb5ee)
One small bug. No shell, account or count came out wrong.

### The bug: a double-click on Drop also drops someone else
- **Input.** In "An open field", press "Follow anyone" three times, play a few seconds, and pause. C's card is showing. Double-click "Drop C", with 150 ms between the clicks.
- **Right answer.** A and B are still followed. The class asked to drop only C, and README.md says that a person keeps their letter until they're dropped.
- **What it did.** Only B is left. A's pin, card and line on the fortune chart go too, with no message. Undo ignores following, so A's line can't be got back, and nothing shows who A was. It happened in five tries of five, with three or six people followed.

### For the owner to decide
1. **A gift can ruin its givers.** README.md names this, and it still awaits your answer. In "Five customs" at round 160, ten gifts of 10,000 in Amber took its broke from 26% to 28%. In a district of 12 at round 0, eleven gifts of 100 left all eleven givers broke. Nothing warns of it, and it can't be undone.
2. **Small districts' figures don't match their labels.** In that district of 12, one person had every shell. The Gini index was 0.92, beside "1 is one person with everything", and "Top 1%" was 12%. Both follow their formulas, but gifts invite a class to paint such districts.
3. **One damaged land costs every lesson's land.** README.md names this too. With two lands saved, I set one's reach to 99 in the browser's storage. After a reload, the undamaged lesson was back to its own land, with no notice. I found no way to damage a land from the page.
4. **A double-click on "Reset", in its dialog, paints the land that was just reset.** In "An open field" with Jade's brush in hand, it left a patch of Jade.
5. **Refusals pile up.** At 1366 by 768, eight quick refused gifts make eight copies of the message, which cover the gift buttons, the fortune chart and the tosses for a few seconds.
6. **"Recent" is longer than two minutes at the slow pace.** After 170 seconds it still began at round 0. Its 480 counts would last eight minutes there.

### What was tried
It was the built page in Chromium, with real mouse, touch and key events. The land was looked at once, on a GPU drawn in software, where a paused gift raised its peak.

- 70 gifts among six followed people, between rounds and starts, against a separate model. 53 were made, 40 of them with a giver who couldn't pay in full, and 17 were refused. The parts, accounts, bests and tallies were all right. In 90 more, the odd shell fell on the three givers 35, 29 and 26 times.
- About 1,500 random presses and strokes, which mixed gifts, following, Undo, customs, paces, lessons and starts. Every card balanced, the total stayed 10,000,000, and at each check the fortune chart ended at the card's figure. The page raised no error.
- 115,000 rounds at the fast pace, with six people followed and 100 gifts. The page's heap stayed at 12 MB or less, and a card with 1,791,150 shells still fitted at 1366 by 768.
- Gifts by touch at three phone sizes, a held Enter key, two tabs painting in turn, and full storage, which the page reports.
