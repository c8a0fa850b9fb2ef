# Reviews

## 2027-01-08, at 46367c2
I found one small bug, in a card's words, and none in the sugar, the money or a cut's figure.

### Bug
**A cluster that can't ripen overstates its cost, here about tenfold.**
- Input: `--seed 3`, Enter and Space 24 times, and then k 10 times. That reaches "A cluster of 4 flowers" in week 25.
- Right answer: at most 38 sugar, or no total at all. Two weeks are left, and this cluster's walking cards say that it needs 13 in week 25 and 25 in week 26. README.md says that the cards agree with what the vine goes on to do.
- What it did: the card says "k keep 4, for 400 sugar in all", under its warning that the cluster can't ripen. A test in src/view.tests expects these words.

### For the owner to decide
These follow the ticket or the notes, so they aren't bugs, but each could cost a player.
- **A cut with a plus can lose money,** as the figure counts tomatoes and the game is won in dollars. In week 12 of seed 9, with everything kept, topping shows "+2 sold". On the figure's own assumptions, my model has it earning $1.88 less. It's rare: 5 of the 1,616 cuts with a plus, on ten unpruned vines.
- **One p too many at the tip cuts another part.** In week 8 of seed 3, Left, p, p tops the vine, which ends the walk, and then pinches off the leaf that was waiting. Nothing can be undone.
- **q ends the season without asking,** even from the help, and nothing is saved.

### What I tried
- 120 seasons of random answers, walks, cuts and scrolling at 80 by 24 (43,007 screens), against a model that I wrote in Python after reading the rules. The takings, the accounts, the outlook's total and each cut's figure matched on every screen. Nothing was cut off or panicked, and the arrow was in view unless I'd scrolled.
- The built program on a terminal: the ticket's cases 1 to 6, topping early and late, the last week, replaying, and a new vine after the largest seed.
- Resizing during a walk, from 1 by 1 to 300 by 100 and back, pasting "ppppq" (ignored), bad seeds, and having no terminal.
- Slips in a scratch copy, to see what the proofs allow. All 92 claims still proved when the walk left out parts of 12 weeks or older, Right jumped to the end, a cut on a walk went to the waiting part instead, clusters took eight weeks, or the outlook's rows used unseen weather. The program has none of these slips, but only tests could catch them.

## 2027-01-08, a second review, at 053eecf
I looked where the first review didn't, and found one more small bug of the same kind. The first one is still open.

### Bug
**A side shoot in the last weeks overstates its cost, up to fourfold.**
- Input: `--seed 5`, Enter and Space 25 times, and then k 11 times. That reaches "A side shoot" in week 26.
- Right answer: 40 sugar for one week, as the season then ends. README.md says that the cards agree with what the vine goes on to do.
- What it did: the card says "It needs 40 sugar a week for 4 weeks." It also offers "keep it for its leaves", though none could come out in time to make sugar. A shoot in week 25 has the same words. Its warning that it's too late for a cluster is right.

### For the owner to decide
- **Answering each question by its best figure usually loses to the neighbor.** README.md says that no test plays by the figures, so I did, on seeds 0 to 99, where the neighbor averages $30.64. Making each question's best cut if it has a plus (thinning on a tie), and never walking, averaged $27.90 and won 28 seasons. On seed 69 it earned $13.12 against $31.68, with 38 too small. Making the best cut anywhere on the vine, until none has a plus, averaged $31.89 and won 63, mostly topping near week 18. So the ticket's early topping is cured, but the figures pay only for a player who walks.
- **A late side shoot has no warning on a walk.** NOTES.md says that from week 18 its card warns that the cluster can't ripen, but only its question does. In week 19 of seed 3, with everything kept, Left three times reaches a waiting shoot with no warning, and a key there is its answer.
- **Full-size tomatoes can end the season unpaid,** as NOTES.md says. On seed 3, keep only the new leaves and week 21's cluster. Two of its tomatoes reach full size and are drawn red, beside "0 sold, 0 too small". Its card did warn that it can't ripen.

### What I tried
- 40 seasons of random cuts on the built program at 80 by 80, topped at various weeks or never, checking the screen against itself each week. The picture had the flowers and tomatoes that the walking cards listed, and ╳ once topped. The outlook's first row, the cards' picking weeks and prices, and next week's sky all came true. After r, the same keys in one burst gave the same last screen.
- The neighbor and the untended vine on all 100,000 seeds that the game picks from, by a scratch caller. Nothing panicked. The neighbor earned $24.24 to $31.92, and always beat the untended vine.
- Ctrl-Z during a walk, followed by fg, bg, a resize or kill, and with no shell to return to. Four signals with the help open, and closing the terminal. Each resumed or ended properly.
- Capitals, Alt and Ctrl keys, key releases, the keypad, mouse clicks, terminal replies and bad UTF-8. None made an unwanted cut.
- Speed on an unpruned vine in week 20: 100 steps of a walk, sent at once, took under 0.1 s.
