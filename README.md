# Pinch It or Keep It

A terminal game. You tend one greenhouse tomato vine for 26 weeks, and each new leaf, side shoot and flower cluster, and each aging leaf, comes up for a decision. They all share the same sugar. Leaves make it but shade those below, and the flowers that you keep today draw hardest four weeks from now. The market pays only for full-size tomatoes. Try to earn more than your neighbor, who has the same weather.

    stet build
    tmp/main              # a new season
    tmp/main --seed 3     # the same weather and flowers each time

It wants 80 by 24 or larger, and a font that has braille characters. On a smaller terminal it says so, and you can play on.

| Key | What it does |
|-|-|
| k | Keeps the part that the arrow points at |
| t | Thins it: the tip tomato off a cluster, a leaf to half its size, or a side shoot to the nodes that it has (at least one) |
| p | Pinches it off, for good |
| Enter | Keeps everything that's still undecided this week |
| Space | Lets the week pass, once everything is decided |
| Right, Left | Walks to the next or the previous living part |
| c | Walks to the next cluster, and comes round to the first again |
| Escape | Ends the walk |
| Up, Down | Looks along the vine |
| r, n | Replays the season or plants a new vine, once it's over |
| ? | Explains the game |
| q | Quits. Until the season is over it asks first, since the season would be lost: y quits, n or Escape goes back, and other keys do nothing |

The outlook shows the next seven weeks' sugar, and how many tomatoes should sell in each. Tomatoes can catch up after a mild shortage, but even a slight one in their last week can leave them small. When the "sold" column turns red it's time to thin the new flowers, or to walk the vine and cut what it can't carry.

The outlook's title says how many should sell from this week through week 26. Each cut on a card has a figure, such as "+5 sold", which is how many more or fewer of those would sell with the cut than without it. So it counts to the end of the season, and not just the seven weeks in the rows. Like the outlook, it assumes that you keep what's on the vine now and then prune as your neighbor does, with three flowers to each new cluster, and that the weather is fair after next week.

A figure counts tomatoes and not money, and the season is won on money. A cut with a plus can earn less, because the price changes from week to week.

## Walking
You can cut any part in any week. Right starts a walk at the lowest part, and Left at the tip. It goes from the ground up, and from left to right. The picture follows the arrow, and the outlook's "this" is that part. The yellow card says what the part needs this week and whether it's waiting for a decision, and:
- for a cluster, each tomato's size, and when it's picked and at what price
- for a leaf, its age, its light, what it makes, and its shade's cost, which is how much more the other leaves would make this week without it
- for a side shoot, the leaves and tomatoes that would go with it if you pinched it, and a warning if it's still growing toward a cluster that couldn't be picked by week 26, even with sugar to spare.

After t the arrow stays, and after k or p it moves on. If the part was waiting, that's your answer, though a thinned cluster waits until you keep it. Cuts are final, and tomatoes that are cut off earn nothing. Pinching the tip tops the vine, which the picture marks with ╳: the main stem never bears anything new again, and the rest lives on. Enter and Space work as usual, and end the walk when they do.

## What's proved
These hold for every seed, whatever you choose.
- **The accounts.** Sugar made always equals sugar used plus sugar stored, in whole units. Each week adds to those totals just what the leaves made, and what the parts and the roots drew.
- **Sharing.** With enough sugar, every part's share is what it needs. With too little, all of it is shared out, and each share is less than one unit from its exact proportion. A cluster's tomatoes share its sugar in the same way, and none is ever bigger than one that's nearer the stem. How much each one needs is only tested.
- **Growth.** Each shoot, unfolding leaf and tomato grows by just its share. A tomato starts from nothing, and never passes full size. A new cluster has all the flowers that the week's luck brought, from 4 to 7. Which parts a shoot puts out, and when and where, is only tested.
- **Removal.** A part that's pinched or picked is removed, stays removed, makes and draws nothing, and never comes up for a decision. Nothing that a side shoot put out lives on once that shoot is pinched off.
- **Stopping.** A topped main stem stays topped. It draws nothing and puts out nothing, and nor does a side shoot that has stopped.
- **The harvest.** A cluster is picked after its seventh week. All of its tomatoes go to market, at the size that they grew to, and nothing else does. You're paid the week's price for each full-size one and nothing for the rest, and the counts of sold and small ones agree. The prices, and that ripening takes seven weeks, are only tested.
- **Questions.** Until the season ends, every new part comes up for a decision, as does each leaf at eight weeks old and every four after, and nothing else does. Clusters come last. A week doesn't pass while a part is undecided, and does when none is.
- **Choices.** Keeping, thinning or pinching changes only the part at the arrow, except that a pinched side shoot takes everything on it. No choice changes the accounts or the takings, and keeping the rest prunes nothing. Thinning halves a leaf, limits a side shoot to the nodes that it has or else to one, or takes off a cluster's tip tomato if it has others. The main stem can be topped, but never thinned or removed. That the arrow is at the right part is only tested.
- **Looking.** Taking a step of a walk, or ending one, leaves the season just as it was. That a walk reaches every living part but a topped stem, in order, and nothing else, is only tested.
- **Promises.** A cut changes the outlook's total for the rest of the season by exactly the figure that's worked out for its card. That the total is the right one, and that the card and the outlook print those figures, is only tested.
- **No peeking.** The outlook's total and each cut's figure depend only on the week, the vine as it is, and the weather this week and next. They never draw on later weather, or on flowers that aren't on the vine yet. For the outlook's seven rows, that's only tested.
- **Shade.** A leaf is in shade if, and only if, another leaf is higher up, and those in its own lane count twice. Nothing level with it or below it changes its light. Each week it makes sugar in proportion to that light, its size, its vigor and that week's sun. How vigor fades, and how strong the sun is, are only tested.

The proofs stop at the rules, and don't cover what the screen shows. Nor do they say that the game can't crash: indexes, sums and ranges that the compiler can't prove are checked as it runs.

## What's only tested
Besides what's named above:
- That the cards, the heading, the news and the result agree with what the vine did or goes on to do, on every screen of at least three seasons that are played at random. What a side shoot or a cluster would cost, and a side shoot's warning, are tested against what it would draw and bear through week 26 with sugar to spare.
- That the walking cards are true and whole at 80 by 24, for every part in eight sample weeks of one season, and that a leaf's shade costs what the others gain when it's pinched.
- That each key makes the choice that it stands for.
- That q asks before it ends a season, and that nothing you press while it asks changes the season or the screen that you left.
- That the total and the figures count from this week through week 26, against a slow model.
- That the outlook comes true if the weather and the pruning are as it assumes, and that the screen shows its figures.
- The picture, the layout, and putting the terminal back.
- That the game is worth playing: neglect earns little, and you can beat the neighbor on average. The test's player prunes as the neighbor does, but thins each new cluster only until the outlook shows no small tomatoes. It doesn't go by the cuts' figures.

## The code
The rules are in src/, and build up in this order: sugar, part, light, vine, market and season. neighbor and outlook play copies of the vine. walk puts the parts in order, and app moves the arrow along them. view has the layout and the keys, and uses words, chart and picture, which draws with sketch.
