# Pinch It or Keep It

A terminal game. You tend one greenhouse tomato vine for 26 weeks, and each new leaf, side shoot and flower cluster, and each aging leaf, comes up for a decision. They all share the same sugar. Leaves make it but shade those below, and the flowers that you keep today draw hardest four weeks from now. The market pays only for full-size tomatoes. Try to earn more than your neighbor, who has the same weather.

    stet build
    tmp/main              # a new season
    tmp/main --seed 3     # the same weather and flowers each time

It looks best at 80 by 24 or larger, in a font that has braille characters.

| Key | What it does |
|-|-|
| k | Keeps the part that the arrow points at |
| t | Thins it: one flower off a cluster, a leaf to half its size, or a shoot to one leaf |
| p | Pinches it off, for good |
| Enter | Keeps everything that's still undecided this week |
| Space | Lets the week pass, once everything is decided |
| Up, Down | Looks along the vine |
| r, n | Replays the season or plants a new vine, once it's over |
| ?, q | Explains the game, or quits |

The outlook shows the next seven weeks' sugar, and how many tomatoes should sell in each. Tomatoes can catch up after a mild shortage, but even a slight one in their last week can leave them small. When the "sold" column turns red it's time to thin the new flowers.

## What's proved
These hold for every seed, whatever you choose.
- **The accounts.** Sugar made always equals sugar used plus sugar stored, in whole units. Each week adds to those totals just what the leaves made, and what the parts and the roots drew.
- **Sharing.** With enough sugar, every part's share is what it needs. With too little, all of it is shared out, and each share is less than one unit from its exact proportion. A cluster's tomatoes share its sugar in the same way, and none is ever bigger than one that's nearer the stem. How much each one needs is only tested.
- **Growth.** Each shoot, unfolding leaf and tomato grows by just its share. A tomato starts from nothing, and never passes full size. A new cluster has all the flowers that the week's luck brought, from 4 to 7. Which parts a shoot puts out, and when and where, is only tested.
- **Removal.** A part that's pinched or picked is removed, stays removed, makes and draws nothing, and never comes up for a decision.
- **The harvest.** A cluster is picked after its seventh week. What goes to market is every tomato of those clusters, at the size that it grew to, and nothing else. You're paid the week's price for each full-size one and nothing for the rest, and the counts of sold and small ones agree. The prices are only tested.
- **Questions.** Until the season ends, every new part comes up for a decision, as does each leaf at eight weeks old and every four after, and nothing else does. Clusters come last. A week doesn't pass while a part is undecided, and does when none is.
- **Choices.** Keeping, thinning or pinching changes only the part that was asked about, and keeping the rest prunes nothing. Thinning halves a leaf, limits a shoot to one node, or takes off a cluster's last flower if it has others. The main stem is never pruned.
- **Shade.** A leaf is in shade if, and only if, another leaf is higher up, and those in its own lane count twice. Nothing level with it or below it changes its light. Each week it makes sugar in proportion to that light, its size, its vigor and that week's sun. How vigor fades, and how strong the sun is, are only tested.

The proofs stop at the rules, and don't cover what the screen shows. They say what happens when a call returns, and not that the game can't crash: indexes, sums and ranges that the compiler can't prove are checked at run time.

## What's only tested
Besides what's named above:
- That the cards, the heading, the news and the result agree with what the vine did or goes on to do, on every screen of at least three seasons that are played at random. A side shoot's card is tested against what it would bear with sugar to spare.
- That each key makes the choice that it stands for.
- That the outlook comes true if the weather and the pruning are as it assumes, and that the screen shows its figures.
- The picture, the layout, and putting the terminal back.
- That the game is worth playing: neglect earns little, and going by the outlook beats the neighbor on average.

## The code
The rules are in src/, and build up in this order: sugar, part, light, vine, market and season. neighbor and outlook play copies of the vine. view has the layout and the keys, and uses words, chart and picture, which draws with sketch.
