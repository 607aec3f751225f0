# Reviews

## 2027-01-09, after gifts (8acb5ee)
One small bug. No shell, account or count came out wrong.

### The bug: a double-click on Drop also drops someone else
- **Input.** In "An open field", press "Follow anyone" three times, play a few seconds, and pause. C's card is showing. Double-click "Drop C", with 150 ms between the clicks.
- **Right answer.** A and B are still followed. The class asked to drop only C, and README.md says that a person keeps their letter until they're dropped.
- **What it did.** Only B is left. A's pin, card and line on the fortune chart go too, with no message. Undo ignores following, so A's line can't be got back, and nothing shows who A was. It happened in five tries of five, with three or six people followed.

### For the owner to decide
1. **A gift can ruin its givers.** README.md names this, and it still awaits your answer. In "Five customs" at round 160, ten gifts of 10,000 in Amber took its broke from 26% to 28%. In a district of 12 at round 0, eleven gifts of 100 left all eleven givers broke. Nothing warns of it, and it can't be undone.
2. **Small districts' figures don't match their labels.** In that district of 12, one person had every shell. The Gini index was 0.92, beside "1 is one person with everything", and "Top 1%" was 12%. Both follow their formulas, but gifts invite a class to paint such districts.
3. **One damaged land costs every lesson's land.** README.md names this too. With two lands saved, I set one's reach to 99 in the browser's storage. After a reload, the undamaged lesson was back to its own land, with no notice. I found no way to damage a land from the page.
4. **A double-click on "Reset", in its dialog, paints the land that was just reset.** In "An open field" with Jade's brush in hand, it left a patch of Jade.
5. **Refusals pile up.** At 1366 by 768, eight quick refused gifts make eight copies of the message, which cover the gift buttons, the fortune chart and the tosses for a few seconds.
6. **"Recent" is longer than two minutes at the slow pace.** After 170 seconds it still began at round 0. Its 480 counts would last eight minutes there.

### What was tried
It was the built page in Chromium, with real mouse, touch and key events. The land was looked at once, on a GPU drawn in software, where a paused gift raised its peak.

- 70 gifts among six followed people, between rounds and starts, against a separate model. 53 were made, 40 of them with a giver who couldn't pay in full, and 17 were refused. The parts, accounts, bests and tallies were all right. In 90 more, the odd shell fell on the three givers 35, 29 and 26 times.
- About 1,500 random presses and strokes, which mixed gifts, following, Undo, customs, paces, lessons and starts. Every card balanced, the total stayed 10,000,000, and at each check the fortune chart ended at the card's figure. The page raised no error.
- 115,000 rounds at the fast pace, with six people followed and 100 gifts. The page's heap stayed at 12 MB or less, and a card with 1,791,150 shells still fitted at 1366 by 768.
- Gifts by touch at three phone sizes, a held Enter key, two tabs painting in turn, and full storage, which the page reports.
