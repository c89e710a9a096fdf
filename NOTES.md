# Notes

## Open questions about the spec
- It doesn't say what happens to a seed that's still inside him when a season ends. Here he roosts where he is, and the seed falls there on its usual turn.
- It doesn't say how the game ends. Here a bad season costs only its chicks, and the game goes on for as long as one feeding tree stands.
- It doesn't say whether a season can be saved partway. Here it can.

## Rules that must always hold
1. The last fruit that I picked is the first that comes out of his throat.
2. No fruit is counted twice. Each one that I pick comes off a tree, and is then in just one place: his throat, the family, his gut or the ground.
3. Each fruit that he swallows drops one seed, exactly 12 turns later, wherever he is then.
4. Every new tree grew from one particular seed that he dropped, on that spot and of that kind, and no seed grows two trees.
5. A seed becomes a tree if its spot has enough light and isn't too crowded, and never otherwise.
6. My forest is never lost. The game comes back as I left it, and a save that can't be read is left alone.
