# Pinch It or Keep It

A terminal game. You tend one greenhouse tomato vine for 26 weeks, and each new leaf, side shoot and flower cluster, and each aging leaf, comes up for a decision. They all share the same sugar. Leaves make it but shade those below, and the flowers that you keep today draw hardest four weeks from now. The market pays only for full-size tomatoes. Try to earn more than your neighbor, who has the same weather.

    stet build
    tmp/main              # a new season
    tmp/main --seed 3     # the same weather and flowers each time

It looks best at 80 by 24 or larger, in a font that has braille characters.

| Key | What it does |
|-|-|
| k | Keeps the part that the arrow points at |
| t | Thins it: one flower off a cluster, a leaf to half its size, or a shoot to one leaf |
| p | Pinches it off, for good |
| Enter | Keeps everything that's still undecided this week |
| Space | Lets the week pass, once everything is decided |
| Up, Down | Looks along the vine |
| r, n | Replays the season or plants a new vine, once it's over |
| ?, q | Explains the game, or quits |

The outlook shows the next seven weeks' sugar, and how many tomatoes should sell in each. A little shortage does no harm, since tomatoes can catch up, but when the "sold" column turns red it's time to thin the new flowers.

## What's proved
- Sugar made always equals sugar used plus sugar stored, in whole units. Each week adds to those totals just what the leaves made, and what the parts and the roots drew.
- With enough sugar, every part's share is what it needs. With too little, all of it is shared out, and each share is less than one unit from its exact proportion.
- A part that you pinch is removed, stays removed, and makes and draws nothing.
- Of the tomatoes that are picked, you're paid the week's price for each full-size one, and nothing for the rest.
- A week doesn't pass while a part is undecided, and does when none is, until the season ends.
- A leaf is in shade if, and only if, another leaf is higher up.

## What's only tested
- How much each part needs, that it grows by its share, and what thinning does.
- How deep the shade is, and how much sugar a leaf makes.
- Which parts come up for a decision, and when a cluster is picked.
- The outlook, the picture, the words on the screen and the keys.
- That the game is worth playing: neglect earns little, and going by the outlook beats the neighbor on average.

Indexes and ranges that the compiler can't prove are checked at run time.

## The code
The rules are in src/, and build up in this order: sugar, part, light, vine, market and season. neighbor and outlook play copies of the vine. view has the layout and the keys, and uses words, chart and picture, which draws with sketch.
