# Notes

## Open questions
- Should a full-size tomato that's still on the vine when the season ends be paid for? One that flowers in week 21 can reach full size in week 26, a week before its cluster ripens. That happens in about three seasons in four, if a well-tended vine keeps that week's flowers. SPEC.md allows either. Today it's drawn red and earns nothing, and its card warns that it can't ripen. The alternative is to pick every full-size tomato after week 26.
- Should a tomato lose its whole price for want of one unit? It never asks for more than it lacks, so a slight shortage in its last week can leave it at 99. With four flowers to a cluster, that's a third of those that go unsold. SPEC.md's rules lead to this. The alternative is to let it hang for another week.
- Should the game fit a terminal of fewer than 80 columns? Today the picture is cut off at the sides, so a side shoot's part and its arrow can be out of sight. The alternative is to pan toward that part.
- SPEC.md's first line has each *new* leaf kept or removed, and its next has each *aging* leaf. Here a leaf comes up at both times.
- SPEC.md doesn't say what thinning is. Here it takes one flower off a cluster, cuts a leaf in half, and stops a side shoot at its first leaf.

## Rules that must always hold
1. The sugar that my vine has made always equals the sugar used plus the sugar stored, in whole units.
2. When there's enough sugar, every part gets what it needs. When there's too little, they share all of it in proportion to their needs.
3. A part that I've removed never makes or draws sugar again.
4. The market pays for every tomato that's picked at full size, and for no other. The first open question is about those that aren't picked.
5. Every new shoot, leaf and cluster, and every aging leaf, waits for my decision before the vine grows on.
6. A leaf shades only the leaves below it.

## Other rules that a player would notice
- The vine stores at most 200 sugar. The roots take any more that's spare, and it counts as used.
- In a shortage, the units that can't be split go to the oldest parts, and within a cluster to the tomatoes nearest the stem.
- A grown leaf's upkeep is a need like any other, and takes its share of a shortage. Going without it does the leaf no harm.
- The main stem can't be pruned. It adds a node a week, or fewer in a shortage. Each node has a leaf, and either a side shoot (every third) or a cluster of 4 to 7 flowers.
- A side shoot stops after three leaves and a cluster, and doesn't branch. From week 18, its card warns that the cluster can't ripen.
- A leaf unfolds for two weeks, and stays small if it goes short then. It fades after five weeks, and comes up again at eight weeks old and every four after that.
- A leaf shades those below it twice as much if they're in its own lane: left, middle or right.
- A tomato is full size at 100 sugar. A cluster is picked after seven weeks, whatever its size, and one that isn't ripe when the season ends earns nothing.
- A cluster's tomatoes share its sugar by their needs too. Those at the tip ask for a little less, so they're the first to end up small.
- A cluster can be thinned only in the week that it flowers, and no decision can be undone.
- Each week, clusters come up after the leaves and shoots. Nothing comes up once the last week has passed.
- If two clusters will ripen together, "the next cluster" is the one that came up first.
- A tomato fetches 40 cents in week 18, and 4 cents more for each week before or after.
- Nothing is saved, so quitting ends the season.
