# Figs Through the Slit

A turn-based terminal game. You are a hornbill whose mate is sealed inside a tree with her eggs. Learn when the scattered trees ripen, beat the monkeys to them, and pass the fruit through the slit. You have to eat too, and each meal's seed falls 12 turns later, wherever you are. Years pass between seasons: old trees die, and seeds that fell in bright, uncrowded gaps become the trees that feed your later broods.

    stet release -o out/figs                    # builds it
    out/figs                                    # starts a game, or goes on with the saved one
    out/figs --folder second-game --forest 7    # another game, in a forest of your choice

It needs a terminal of at least 80 by 24. The game saves itself in `$XDG_DATA_HOME/figs` or `~/.local/share/figs`.

| Key | What it does |
|-|-|
| arrows, or `h` `j` `k` `l` | Hop |
| space | Pick a fruit, or at the nest, pass one in |
| `e` | Eat the last fruit that you picked |
| `.` | Wait a turn |
| `t` | List the trees, and trace each one to its seed |
| `?` | Show the rules and the map's symbols |
| `q` | Quit |

To begin, fill your throat at the ripe fig near the nest and stock the family up before the eggs hatch. After a meal, `+` marks the spots where its seed would grow.

## What's proved
- Whether he eats or feeds the family, the fruit that comes up is the latest pick still in his throat.
- Each fruit that he picks leaves the tree that he's in, and is then in exactly one place: his throat, the family, his gut or the ground. Passing one adds just its worth to the family's food.
- Each fruit that he swallows falls as one seed exactly 12 turns later, on the spot where he is then.
- Every tree that appears between seasons is from a seed that he dropped in the season just ended, on that spot and of that species. No two standing trees are from one seed.
- Each dropped seed becomes a tree if its spot has the light and room that its species needs, and never otherwise.
- No chick starves on a turn that begins with food in the nest.

## What's only tested
The keys and screens, how many turns each action takes, ripening, the monkeys, storms, the `+` forecast, and tracing a tree's ancestors beyond its own seed. So is saving: a game resumes exactly, a crash or a power cut leaves a whole save, a damaged save is refused and left alone, and two copies can't share a folder.
