# Notes

## Open questions
None.

## Rules that must always hold
1. The sugar that my vine has made always equals the sugar used plus the sugar stored, in whole units.
2. When there's enough sugar, every part gets what it needs. When there's too little, they share all of it in proportion to their needs.
3. A part that I've removed never makes or draws sugar again. Nor does the main stem, once I've pinched its tip, and nothing lives on a side shoot that I've pinched off.
4. The market pays for every tomato that's picked at full size, and for no other.
5. Every new shoot, leaf and cluster, and every aging leaf, waits for my decision before the vine grows on, unless it goes with a side shoot that I pinch off.
6. A leaf shades only the leaves below it.
7. Only my choices and the passing weeks change my season. A walk without cuts or answers doesn't, and nor does anything that I press while it asks whether to quit. The figures are only advice, and change neither my season nor my neighbor's.
8. The change that a card promises for a cut is exactly what the outlook shows once I make it.
9. A cut's figure never draws on weather or flowers that I haven't been shown.
10. No card counts sugar for a week after the season's end.

## Other rules that a player would notice
These are the ones that neither SPEC.md nor README.md gives.

### The vine and the market
- The vine stores at most 200 sugar. The roots take any more that's spare, and it counts as used.
- In a shortage, the units that can't be split go to the oldest parts, and within a cluster to the tomatoes nearest the stem. Those at the tip also ask for a little less.
- The main stem adds a node a week, or fewer in a shortage. Each node has a leaf, and either a side shoot (every third) or a cluster. A side shoot stops after three leaves and a cluster, and doesn't branch.
- A leaf unfolds for two weeks, and stays small if it goes short then. After that its upkeep takes its share of a shortage, but going without does it no harm. It fades after five weeks.
- A tomato is full size at 100 sugar. It fetches 40 cents in week 18, and 4 cents more for each week before or after. It earns nothing if its cluster isn't ripe when the season ends.

### Cuts
- Thinning isn't offered where it would change nothing. A leaf can be halved again and again, rounding down, until it's a fortieth of a full leaf. A thinned side shoot doesn't finish a node that it has begun, unless that's its first.
- A cut never makes a part wait for a decision. Tomatoes that are cut off count as neither sold nor too small, and their sugar stays used.
- Each figure weighs one cut alone, and following the figures needn't beat the neighbor. A cut that makes no difference shows "+0 sold".

### Cards
- A question counts what the part would draw with sugar to spare: 4 weeks for a side shoot, and 100 for each flower of a cluster, or less where rule 10 cuts them short. A new leaf's need "a week while it unfolds" is a rate, so it's given even in week 26.
- From week 18, a side shoot's question warns that its cluster can't ripen, and through week 25 it offers "keep it for its leaves". In week 26 it has the same choices, but none promises a leaf.
- A side shoot's walking card counts flowers as tomatoes.
- If two clusters will ripen together, "the next cluster" is the one that came up first.

### Keys and the screen
- On a walk, a leaf comes before its cluster, and a side shoot counts on its own side at the height where it joins. c goes to the first cluster beyond the arrow, whatever part that's at.
- A key always acts on the card that's showing, also just after topping has ended a walk. Capital letters and pasted text do nothing.
- A look with Up or Down lasts until the arrow moves, a walk takes a step or ends, or the week passes. The picture doesn't pan sideways.
- A new vine has the next seed, and 0 comes after the largest.
- Ctrl-C, Ctrl-Z and signals never ask first, and work even while q is asking. On a terminal too small to hold that question, such as 14 by 4, it scrolls as the help does, by Page Up and Page Down.
