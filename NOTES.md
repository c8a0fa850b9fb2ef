# Notes

## Open questions
None.

## Rules that must always hold
1. The sugar that my vine has made always equals the sugar used plus the sugar stored, in whole units.
2. When there's enough sugar, every part gets what it needs. When there's too little, they share all of it in proportion to their needs.
3. A part that I've removed never makes or draws sugar again. Nor does the main stem, once I've pinched its tip.
4. The market pays for every tomato that's picked at full size, and for no other.
5. Every new shoot, leaf and cluster, and every aging leaf, waits for my decision before the vine grows on, unless it goes with a side shoot that I pinch off.
6. A leaf shades only the leaves below it.
7. Nothing lives on a side shoot that I've pinched off.
8. Looking changes nothing: a walk without cuts or answers leaves the season as it was.
9. The change that a card promises for a cut is exactly what the outlook shows once I make it.
10. A cut's figure never draws on weather or flowers that I haven't been shown.
11. The figures are only advice. They never change how my vine grows, what it earns, or my neighbor's takings.
12. Nothing that I press while it asks whether to quit changes my season.
13. No card counts sugar for a week after the season's end.

## Other rules that a player would notice
- The vine stores at most 200 sugar. The roots take any more that's spare, and it counts as used.
- In a shortage, the units that can't be split go to the oldest parts, and within a cluster to the tomatoes nearest the stem.
- A grown leaf's upkeep is a need like any other, and takes its share of a shortage. Going without it does the leaf no harm.
- Until it's topped, the main stem adds a node a week, or fewer in a shortage. Each node has a leaf, and either a side shoot (every third) or a cluster of 4 to 7 flowers.
- A side shoot stops after three leaves and a cluster, and doesn't branch. From week 18, a new one's question warns that the cluster can't ripen. On a walk, the warning goes by how far it has grown, whether or not it's waiting. There's none once its cluster is out, or if it's thinned to stop short of that.
- A side shoot's question counts 4 weeks of sugar, or as many as the season has left. In week 26 it has the same choices, but none promises a leaf.
- A leaf unfolds for two weeks, and stays small if it goes short then. It fades after five weeks, and comes up again at eight weeks old and every four after that.
- A leaf shades those below it twice as much if they're in its own lane: left, middle or right.
- A tomato is full size at 100 sugar. A cluster is picked after seven weeks, whatever its size, so a tomato at 99 earns nothing. Nor does a full-size one whose cluster isn't ripe when the season ends.
- A cluster's tomatoes share its sugar by their needs too. Those at the tip ask for a little less, so they're the first to end up small.
- The total on a cluster's question is what its flowers would draw from this week through week 26, with sugar to spare. If it can ripen, that's 100 each.
- Any living part can be cut in any week, and no cut can be undone. A cut never makes a part wait for a decision.
- Thinning answers a waiting leaf's or shoot's question. A waiting cluster goes on waiting until it's kept or pinched.
- Tomatoes that are cut off count as neither sold nor too small, and their sugar stays used.
- A leaf can be halved again and again, rounding down, until it's a fortieth of a full leaf.
- A thinned side shoot stops at the nodes that it has, and draws nothing more even if it was halfway to another. One with no nodes grows on to its first. Thinning isn't offered where it would change nothing.
- A walk goes from the ground up, then left, middle, right, with a leaf before its cluster. A side shoot counts on its own side at the height where it joins. The tip is last, and once it's pinched it's no longer on the walk.
- On a walk, c goes to the first cluster beyond the arrow, whatever part that's at.
- Enter with nothing waiting, and Space with something waiting, do nothing, and so don't end a walk.
- A key always acts on the card that's showing, also just after topping has ended a walk.
- A side shoot's card counts flowers as tomatoes.
- A cut's figure is how many more or fewer tomatoes would sell from this week through week 26, on the outlook's assumptions. A cut that makes no difference shows "+0 sold".
- Each figure weighs one cut alone, and following the figures needn't beat the neighbor.
- The outlook's title has that total for the vine as it is, since its seven rows no longer add up to it and rule 9 needs it shown. Tomatoes that have already sold aren't in it.
- Below 80 by 24, the screen says that the game wants that size, and play goes on. The picture doesn't pan sideways.
- Each week, clusters come up after the leaves and shoots. Nothing comes up once the last week has passed.
- If two clusters will ripen together, "the next cluster" is the one that came up first.
- A tomato fetches 40 cents in week 18, and 4 cents more for each week before or after.
- Nothing is saved, so quitting ends the season. Ctrl-C, Ctrl-Z and signals never ask first, and work even while q is asking.
- On a terminal too small to hold the question about quitting, such as 14 by 4, it scrolls as the help does, by Page Up and Page Down.
