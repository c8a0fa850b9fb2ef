# Notes

## Open questions
- SPEC.md's first line has each *new* leaf kept or removed, and its next has each *aging* leaf. Here a leaf comes up at both times.
- SPEC.md doesn't say what thinning is. Here it takes one flower off a cluster, cuts a leaf in half, and stops a side shoot at its first leaf.

## Rules that must always hold
1. The sugar that my vine has made always equals the sugar used plus the sugar stored, in whole units.
2. When there's enough sugar, every part gets what it needs. When there's too little, they share all of it in proportion to their needs.
3. A part that I've removed never makes or draws sugar again.
4. The market pays for every tomato that reaches full size, and for no other.
5. Every new shoot, leaf and cluster, and every aging leaf, waits for my decision before the vine grows on.
6. A leaf shades only the leaves below it.
