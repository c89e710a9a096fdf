# Notes

## Open questions about the spec
None.

## Rules that must always hold
1. The last fruit that I picked is the first that comes out of his throat.
2. No fruit is counted twice. Each one that I pick comes off a tree, and is then in just one place: his throat, the family, his gut or the ground.
3. Each fruit that he swallows drops one seed, exactly 12 turns later, wherever he is then.
4. Every new tree grew from one particular seed that he dropped, on that spot and of that kind, and no seed grows two trees.
5. A seed becomes a tree if its spot has enough light and isn't too crowded, and never otherwise.
6. My forest is never lost. The game comes back as I left it. After a quit with no error, the folder holds a save that can be read. One that can't be read when the game starts is left alone.
7. Once the years have passed, every chick that ever fledged either has exactly one home or has left for good. Every home is fit, and at least 5 hops from every other.
8. A gift is counted once, and a tree grows from it only by a seed that he drops.
9. `f` takes exactly one turn for each fruit that it moves, and no others. The roost at a season's end isn't one of its turns.
10. `f` never makes him hop or eat, and never lets the years pass.
11. With 16 colors or 256, no mark on the map has its background's color.
12. No one key, however long it's held, both opens and closes the seeds' fates or the celebration.

## Other rules
These are the ones that neither SPEC.md nor README.md gives.

### A season
- The nest starts with 80 food and holds 200. The mother eats 1 a turn, and each hatched chick 1 more. She refuses a fruit that wouldn't fit, and it stays in his throat.
- Any fruit that's still in his throat at the end of a season is lost.
- His strength starts at 60, which is its most. A meal adds twice the fruit's food. He can eat when he's full, just to sow.
- The turn on which he eats is the first of its seed's 12. A seed that's due while he rests before a hop falls where he rests.
- `f` does what space would, again and again, until that can't be done. So he stops at a fruit that wouldn't fit in the nest, even if a smaller one lies under it, and doesn't wait for room. The season's end stops him, but no other news does. One line counts the fruits, or says what space would if he can't move any, and whatever else happened is told after it. News that needs more than four lines is all shown, and covers the foot of the map until he next tries a move, even one that's refused.

### Trees and monkeys
- A tree ripens on the same turns in every season. A fig bears 9 fruits that hang for 25 turns, a laurel 8 for 30, and a nutmeg 5 for 40.
- He sees fruit up to 4 hops away, and monkeys anywhere. Once he has learned a tree's timing, he never forgets it.
- There's a troop of monkeys for every 4 trees. Each goes for the nearest ripe tree that it can reach, that isn't a home and that no other troop is after, at two hops to his three. It eats a fruit a turn, and naps for 14 turns after every 6. In a shared tree he picks first.
- A spot under leaves has no light. In a gap, light is the number of open spots in the 3 by 3 square around it.
- Crowding is 3 for a feeding tree on the spot, plus 2 for each one hop away and 1 for each two hops away.
- Seeds are judged in the order that they fell, against the forest as it stood that season. Earlier seedlings crowd later ones, but don't shade them. The list of trees keeps only the seeds that grew.
- A sown tree bears for 5 seasons, and each of the 9 first trees for 1 to 5. A tree that falls leaves a gap. Between seasons, gaps also close from their edges, and storms open new ones.
- A bad season costs only its chicks, and the game goes on for as long as one feeding tree stands. When the last has fallen, `n` replaces the game with the forest of the next number, asks nothing and keeps nothing. After the largest number comes forest 0.

### The young
- Fledglings are numbered in each forest, from young 1. They choose their homes after trees have grown and fallen. The best tree is the one with the most seasons left, then the lowest number. The two other kinds that make it fit needn't have been sown.
- A young eats its 2 fruits of each crop at once, including a crop that hangs on turn 0, and their seeds fall beyond the forest. Monkeys may pass through a home or sleep there. He picks there as anywhere.
- A tree that grows from a gift begins a new line.
- When the goal is first reached, a celebration follows the seeds' fates, and the season that had just ended is kept as the goal's. The celebration waits for Enter, even after a restart, and is never shown again. Play goes on, and with more than four homes the panel and the page of the young give just the count, with no "of 4".
- The page of the young says whether each home would be fit next season, counting the seeds on the ground but not those inside him. A season's fledglings aren't on it until the years have passed.

### The screen
- A larger window shows the same 80 by 24 screen in its middle.
- A game in which no move has been made opens on the help.
- The map shows one thing on each spot, so he or the nest can hide a troop, a troop can hide another, and a seed that won't grow can hide a `+` or a `*`. A home's letter is small and underlined, and so is that of a troop in it.
- `*` replaces `+` where that seed's tree would be fit next season, and at least 5 hops from every home that would be kept, if no later seed fell. A home that this very seed would save counts as kept.
- With 16 colors or 256, leaves within his sight look different from those beyond it, and gaps with light 1 to 2, 3 to 4, 5 to 6, and 7 or more each have their own background, which the help shows. With 16, those are blue, cyan, yellow and white, and leaves are on green in sight and on black beyond it.

### Saving
- A new game is saved within a second, even with no move made. Before Ctrl-Z suspends a game, and on the way out, it's written just if it has changed, or if its save is missing or no longer reads as a game. So quitting leaves alone a readable save that was copied in after the last move's.
- If the game can't be saved, or can't be read once it has been written again, play goes on under a warning, and `q` gives up the unsaved moves with an error, without asking first.
- A game stays with its folder, even if that's moved during play. A folder that's deleted during play isn't made again. The folder may be a link, but `forest.save` inside it may not.
- `--forest` never replaces a saved game, and is refused if that's in another forest. Anything but a number from 0 to 18446744073709551615 is refused with exit status 2, before a folder is made.
- A save from before there were homes has none, and the chicks of its earlier seasons count as having left.
