# Pinch It or Keep It

This is a terminal game about pruning. You tend one greenhouse tomato vine for 26 weeks, and try to earn more than your neighbor, who has the same weather.

Each new leaf, side shoot and flower cluster, and each aging leaf, comes up for a decision: you keep it, thin it or pinch it off. They all share the same sugar. Leaves make it but shade those below, and the flowers that you keep today draw hardest four weeks from now. The market pays only for full-size tomatoes.

## Running it
You need Stet, and a font that has braille characters. Build the game in this folder, and then start it.

    stet build
    tmp/main

It wants a terminal of 80 by 24 or larger. On a smaller one it says so, and you can play on. Nothing is saved, so quitting ends the season.

### A first week
A seed gives you the same weather and flowers each time.

    tmp/main --seed 3

1. The screen asks about "A new leaf". Press k to keep it.
2. It asks about "A side shoot". Press p to pinch it off.
3. It says "Nothing more to decide". Press Space to let the week pass.

The top line now says "Week 2 of 26: cloudy, then fair", the screen asks about another new leaf, and these lines are below the vine.

    Week 1: enough sugar for all.
    Sugar: 130 made = 79 used + 51 stored (room for 200)

## The screen
The picture on the left shows your vine, with an **arrow** at the part that you're deciding on.

The **card** is the box at the top right. It describes that part and lists your choices. Thinning and pinching are called **cuts**, and can't be undone.

The **outlook** is the box below the card. It shows the next seven weeks' sugar, and how many tomatoes should sell in each. The piece of each bar that it calls "this" is for the part at the arrow. Tomatoes can catch up after a mild shortage, but even a slight one in their last week can leave them small. When the "sold" column turns red, it's time to thin the new flowers, or to cut what the vine can't carry. The outlook's title says how many should sell from this week through week 26, so it leaves out those that have already sold.

Each cut on a card has a **figure**, such as "+5 sold", which is how many more or fewer would sell with the cut than without it. It counts to the end of the season, as the outlook's title does. Both assume that you keep what's on the vine now and then prune as your neighbor does, with three flowers to each new cluster, and that the weather is fair after next week.

A figure counts tomatoes and not money, and the season is won on money. A cut with a plus can earn less, because the price changes from week to week.

## The keys
| Key | What it does |
|-|-|
| k | Keeps the part at the arrow. |
| t | Thins it. That takes the tip tomato off a cluster, halves a leaf, or stops a side shoot at the nodes that it has (at least one). It answers a leaf's or a shoot's question, but a cluster goes on waiting until you keep it or pinch it. |
| p | Pinches it off. |
| Enter | Keeps everything that's still waiting for a decision this week. It does nothing if nothing is. |
| Space | Lets the week pass. It does nothing until everything is decided. |
| Right, Left | Walks the arrow to the next or the previous living part. |
| c | Walks to the next cluster, and comes round to the first again. |
| Escape | Ends the walk. |
| Up, Down | Looks along the vine, without moving the arrow. |
| r, n | Replays the season or plants a new vine, once it's over. |
| ? | Explains the game. |
| q | Quits. Until the season is over it asks first: y quits, n or Escape goes back, and other keys do nothing. |

## Walking
You can cut any living part in any week, by walking to it. Right starts a walk at the lowest part, and Left at the tip of the main stem. It goes from the ground up, and from left to right, and the tip is last. The picture follows the arrow. On a walk the card is yellow, and says what the part needs this week and whether it's waiting for a decision.
- A cluster's card also gives each tomato's size, and when it's picked and at what price.
- A leaf's gives its age, its light, what it makes, and its shade's cost, which is how much more the other leaves would make this week without it.
- A side shoot's counts the leaves and tomatoes that would go with it if you pinched it. It warns you if the shoot, as far as it has got, is still growing toward a cluster that couldn't be picked by week 26 even with sugar to spare. So there's no warning once the cluster is out, or if the shoot is thinned to stop short of it.

After t the arrow stays, and after k or p it moves on. If the part was waiting, the key counts as it would on its question. Tomatoes that are cut off earn nothing. Pinching the tip **tops** the vine, which the picture marks with ╳. The main stem then never bears anything new again, walks leave it out, and the rest lives on. Enter and Space work as usual, and end the walk unless they have nothing to do.

## What's proved
Stet's prover has shown that these hold for every seed, whatever you choose. `stet prove --thorough` checks them again.
- **The accounts.** Sugar made always equals sugar used plus sugar stored, in whole units. Each week adds to those totals just what the leaves made, and what the parts and the roots drew.
- **Sharing.** With enough sugar, every part's share is what it needs. With too little, all of it is shared out, and each share is less than one unit from its exact proportion. A cluster's tomatoes share its sugar in the same way, and none is ever bigger than one that's nearer the stem.
- **Growth.** Each shoot, unfolding leaf and tomato grows by just its share. A tomato starts from nothing, and never passes full size. A new cluster has all the flowers that the week's luck brought, from 4 to 7.
- **Removal.** A part that's pinched or picked is removed, stays removed, makes and draws nothing, and never comes up for a decision. Nothing that a side shoot put out lives on once that shoot is pinched off.
- **Stopping.** A topped main stem stays topped. It draws nothing and puts out nothing, and nor does a side shoot that has stopped.
- **The harvest.** A cluster is picked once it's old enough to be ripe, whatever its size. All of its tomatoes go to market, at the size that they grew to, and nothing else does. You're paid the week's price for each full-size one and nothing for the rest, and the counts of sold and small ones agree.
- **Questions.** Until the season ends, every new part comes up for a decision, as does each leaf at eight weeks old and every four after, and nothing else does. Clusters come last. A week doesn't pass while a part is undecided, and does when none is.
- **Choices.** Keeping, thinning or pinching changes only the part at the arrow, except that a pinched side shoot takes everything on it. Answering a question never changes another part. No choice changes the accounts or the takings, and keeping the rest prunes nothing. Thinning halves a leaf, limits a side shoot to the nodes that it has or else to one, or takes off a cluster's tip tomato if it has others. The main stem can be topped, but never thinned or removed.
- **Walks and looks.** Taking a step of a walk, or ending one, leaves the season just as it was. A look with Up or Down is over once the arrow moves, a walk begins or ends, or the week passes.
- **Promises.** A cut changes the outlook's total for the rest of the season by exactly the figure that's worked out for its card.
- **No peeking.** The outlook's total and each cut's figure depend only on the week, the vine as it is, and the weather this week and next. They never draw on later weather, or on flowers that aren't on the vine yet.
- **Shade.** A leaf is in shade if, and only if, another leaf is higher up, and those in its own lane (left, middle or right) count twice. Nothing level with it or below it changes its light. Each week it makes sugar in proportion to that light, its size, its vigor for its age and that week's sun.

## What's only tested
The proofs stop at the rules, and don't cover what the screen shows. Nor do they say that the game can't crash: indexes, sums and ranges that the compiler can't prove are checked as it runs. `stet test --thorough --scripts` tries the following on samples.
- **The game's numbers.** Tests check how much each part needs, how a leaf's vigor fades, how strong the sun is, what the prices are, and that ripening takes seven weeks.
- **New parts.** They check which parts a shoot puts out, and when and where, and that none comes up once the last week has passed.
- **The keys.** Each key makes the choice that it stands for, and the arrow is at the right part. A walk reaches every living part but a topped stem, in order, and nothing else. A look doesn't end too soon.
- **The cards.** The cards, the top line, the week's news and the result agree with what the vine did or goes on to do, on every screen of at least three seasons that are played at random. What a side shoot or a cluster would cost, and a side shoot's warning, are tested against what it would draw and bear through week 26 with sugar to spare.
- **The walking cards.** They're true and whole at 80 by 24, for every part in eight sample weeks of one season, and a leaf's shade costs what the others gain when it's pinched.
- **The outlook and the figures.** The total and the figures count from this week through week 26, just as a slow, simple model does. The outlook comes true if the weather and the pruning are as it assumes, and its seven rows don't draw on later weather or flowers. The screen prints the numbers that were worked out.
- **Quitting.** q asks before it ends a season, and nothing that you press while it asks changes the season or the screen that you left.
- **The display.** The picture and the layout are tested, and so is putting the terminal back.
- **The balance.** Neglect earns little, and you can beat the neighbor on average. The test's player prunes as the neighbor does, but thins each new cluster only until the outlook shows no small tomatoes. It doesn't go by the cuts' figures.

## The code
SPEC.md is the owner's brief, and NOTES.md has the rules that must always hold, and the finer ones that aren't given here.

The rules are in src/, and build up in this order: sugar, part, light, vine, market and season. Every choice for one part, yours or the neighbor's, goes through `tend`. prospects works out what a part can still come to by week 26, and neighbor and outlook play copies of the vine. walk puts the parts in order, and app holds the interface's state and makes every change to it. view has the layout and the keys, and uses words, chart and picture, which draws with sketch.

A module's tests are in it or beside it, and share src/helpers.tests. The tests of whole screens are in src/view_tests/, with a file for each subject. There, player types the keys, reading reads the screen, and truth finds out what really happens. test/run.stet plays the built program on a terminal.
