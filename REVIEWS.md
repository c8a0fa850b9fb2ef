# Reviews

## 2027-01-08, at 46367c2
I found one small bug, in a card's words, and none in the sugar, the money or a cut's figure.

### Bug
**A cluster that can't ripen overstates its cost, here about tenfold.**
- Input: `--seed 3`, Enter and Space 24 times, and then k 10 times. That reaches "A cluster of 4 flowers" in week 25.
- Right answer: at most 38 sugar, or no total at all. Two weeks are left, and this cluster's walking cards say that it needs 13 in week 25 and 25 in week 26. README.md says that the cards agree with what the vine goes on to do.
- What it did: the card says "k keep 4, for 400 sugar in all", under its warning that the cluster can't ripen. A test in src/view.tests expects these words.

### For the owner to decide
These follow the ticket or the notes, so they aren't bugs, but each could cost a player.
- **A cut with a plus can lose money,** as the figure counts tomatoes and the game is won in dollars. In week 12 of seed 9, with everything kept, topping shows "+2 sold". On the figure's own assumptions, my model has it earning $1.88 less. It's rare: 5 of the 1,616 cuts with a plus, on ten unpruned vines.
- **One p too many at the tip cuts another part.** In week 8 of seed 3, Left, p, p tops the vine, which ends the walk, and then pinches off the leaf that was waiting. Nothing can be undone.
- **q ends the season without asking,** even from the help, and nothing is saved.

### What I tried
- 120 seasons of random answers, walks, cuts and scrolling at 80 by 24 (43,007 screens), against a model that I wrote in Python after reading the rules. The takings, the accounts, the outlook's total and each cut's figure matched on every screen. Nothing was cut off or panicked, and the arrow was in view unless I'd scrolled.
- The built program on a terminal: the ticket's cases 1 to 6, topping early and late, the last week, replaying, and a new vine after the largest seed.
- Resizing during a walk, from 1 by 1 to 300 by 100 and back, pasting "ppppq" (ignored), bad seeds, and having no terminal.
- Slips in a scratch copy, to see what the proofs allow. All 92 claims still proved when the walk left out parts of 12 weeks or older, Right jumped to the end, a cut on a walk went to the waiting part instead, clusters took eight weeks, or the outlook's rows used unseen weather. The program has none of these slips, but only tests could catch them.
