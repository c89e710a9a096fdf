# Notes

## Open questions about the spec
- It doesn't say what happens to a seed that's still inside him when a season ends. Here he roosts where he is, and the seed falls there on its usual turn.
- It doesn't say how the game ends. Here a bad season costs only its chicks, and the game goes on for as long as one feeding tree stands.
- It doesn't say whether a season can be saved partway. Here it can.
- It doesn't say whether the list of seeds' fates can be seen again. Here it's shown once between seasons, so a second Enter or a quit loses it. The almanac keeps only the seeds that grew.
- It doesn't say what to do when the game can't be saved, as on a full disk or after its folder is deleted. Here play goes on under a warning, and `q` gives up the unsaved moves with an error, without asking first.
- It doesn't say what happens to a save that's copied into the folder during play. Here the open game replaces it at its next save, so quit before restoring a backup.
- It doesn't say how to show two things on one spot. Here the map shows one, so he or the nest can hide a troop, a troop can hide another, and a seed that won't grow can hide a `+`.

## Rules that must always hold
1. The last fruit that I picked is the first that comes out of his throat.
2. No fruit is counted twice. Each one that I pick comes off a tree, and is then in just one place: his throat, the family, his gut or the ground.
3. Each fruit that he swallows drops one seed, exactly 12 turns later, wherever he is then.
4. Every new tree grew from one particular seed that he dropped, on that spot and of that kind, and no seed grows two trees.
5. A seed becomes a tree if its spot has enough light and isn't too crowded, and never otherwise.
6. My forest is never lost. The game comes back as I left it, and a save that can't be read is left alone.

## Other rules
- A season is 200 turns. The three eggs hatch on turn 40, and whichever chicks are alive at the end fledge.
- The nest starts with 80 food and holds 200. The mother eats 1 a turn, and each hatched chick 1 more. She refuses a fruit that wouldn't fit, and it stays in his throat.
- Every 10 turns in a row without food cost one egg or chick. The season ends when none is left.
- His throat holds 8 fruits, and any that are left at the end of a season are lost.
- His strength starts at 60, which is its most, and drops by 1 a turn. A meal adds twice the fruit's food. He can eat when he's full, just to sow.
- With no strength he rests for a turn before each hop. A seed that's due on that turn falls where he rests, and if the season ends on it, he never makes the hop. He never dies.
- The turn on which he eats is the first of its seed's 12.
- An action that can't be done takes no turn.
- A tree ripens on the same turns in every season. A fig bears 9 fruits that hang for 25 turns, a laurel 8 for 30, and a nutmeg 5 for 40.
- He sees fruit up to 4 hops away, and monkeys anywhere. Once he has learned a tree's timing, he never forgets it.
- There's a troop of monkeys for every 4 trees. Each goes for the nearest ripe tree that it can reach and no other troop is after, at two hops to his three. It eats a fruit a turn, and naps for 14 turns after every 6. In a shared tree he picks first.
- A spot under leaves has no light. In a gap, light is the number of open spots in the 3 by 3 square around it.
- Crowding is 3 for a feeding tree on the spot, plus 2 for each one hop away and 1 for each two hops away.
- Seeds are judged in the order that they fell, against the forest as it stood that season. Earlier seedlings crowd later ones, but don't shade them.
- A sown tree bears for 5 seasons, and each of the 9 first trees for 1 to 5. A tree that falls leaves a gap. Between seasons, gaps also close from their edges, and storms open new ones.
- While the window is too small to show the game, only `q` works.
- The game is saved within a second of its start and of each move, before Ctrl-Z suspends it, and on the way out.
- A game stays with its folder, even if that's moved during play. The folder may be a link, but `forest.save` inside it may not.
- When the last tree has fallen, `n` replaces the game with a new forest. `--forest` never replaces a saved game, and is refused if that's in another forest.
