# Figs Through the Slit

A turn-based terminal game. You are a hornbill whose mate is sealed inside a tree with her eggs. Learn when the scattered trees ripen, beat the monkeys to them, and pass the fruit through the slit. You have to eat too, and each meal's seed falls 12 turns later, wherever you are. Years pass between seasons: old trees die, and seeds that fell in bright, uncrowded gaps become the trees that feed your later broods.

The goal is four young with homes at once. A fledgling settles in a sown tree that has both other kinds within 4 hops and no other home that close, and leaves for good if it finds none.

    stet release -o out/figs                    # builds it
    out/figs                                    # starts a game, or goes on with the saved one
    out/figs --folder second-game --forest 7    # another game, in a forest of your choice

It needs a terminal of at least 80 by 24. The game saves itself in `$XDG_DATA_HOME/figs` or else in `$HOME/.local/share/figs`. An `XDG_DATA_HOME` or a `HOME` that isn't an absolute path, such as one with an unexpanded `~`, counts as unset. If both are unset, the game doesn't start until you give it `--folder`, which may be relative.

| Key | What it does |
|-|-|
| arrows, or `h` `j` `k` `l` | Hop |
| space | Pick a fruit, or at the nest, pass one in |
| `f` | Pick a whole load, or at the nest, pass in as much as she can take. Each fruit takes a turn |
| `e` | Eat the last fruit that you picked |
| `.` | Wait a turn |
| Enter | Let the years pass once a season is over, or end the goal's celebration |
| `c` | Close the list of seeds' fates. It's shown only once, so when you close it or quit, it's gone |
| `t` | List the trees, and trace each one to its seed |
| `y` | List the young and their homes |
| `?` | Show the rules and the map's symbols, on two pages |
| `q` | Quit |

To begin, fill your throat at the ripe fig near the nest and stock the family up before the eggs hatch. While he has seeds inside him, `+` marks the spots where the next one to fall would grow, and `*` those where its tree could also be a home. A home has a small letter on the map, as in `f●7`.

Older saves still load, but once this version has saved a game, an older one may refuse it.

## What's proved
A key does at most one thing to the game. It makes one move, picks or passes a load, lets the years pass after a season has ended, ends the goal's celebration, or replaces a forest that has no trees left.

Of the keys that reach a page, only Enter opens the list of seeds' fates, only `c` closes it, and `c` does nothing else.

A move is a hop, a pick, a pass through the slit, a meal or a wait. Each keeps these rules, which are written out in src/move_rules.stet:
- A move is refused just when it can't be made, and then the game doesn't change. Only a hop moves him, and by one spot.
- A move takes one turn. A hop with no strength takes two, and isn't made if the season ends on the first. Once the season has ended, the clock runs on only while he roosts until his last seed falls.
- Whether he eats or feeds the family, the fruit that comes up is the latest pick still in his throat. A gift from the fledglings counts as the first pick.
- Each fruit that he picks is from the tree that he's in. A pick leaves that tree with less fruit, and no tree gains any, except by ripening during the move.
- For the rest of the season, each pick or gift is in exactly one place: his throat, the family, his gut or the ground.
- The family's food rises only when he passes a fruit, by just its worth, and falls by just what they eat.
- Each fruit that he swallows falls as one seed exactly 12 turns later, on the spot where he is then. If the season ends first, it falls where he roosts, before the years can pass.
- One chick is lost for every 10 turns in a row with nothing to eat, and never while there's food in the nest. A fruit that's passed on the tenth turn is in time.
- No move changes the homes, the news of the young or the goal.

A load, which only `f` can move:
- It's one pick, or one pass, for each of its fruits, and each keeps the rules above. It ends just when no more can be made, and if not even one can, the game doesn't change.
- It takes exactly one turn for each fruit. If it ends the season, he then roosts as after any move.
- He doesn't hop or eat, and the years don't pass.

Between seasons:
- Each dropped seed is judged once. It becomes one tree, on that spot and of that species, if the spot has the light and room that its species needs, and never otherwise.
- The trees that then stand are just those new ones, and the old ones that have seasons left. No seed is carried into the next season.
- A young keeps its home just if that tree is still fit: it was sown, it stands, and both other kinds stand within 4 hops. The rest and the new fledglings choose in order of number, each takes the best tree that's left to it, and one leaves only if there's none. These rules are written out in src/home_rules.stet.
- Every home is fit and at least 5 hops from every other. Each young that had a home or has just fledged then has exactly one home or is recorded as leaving, and one that has left never gets a home again.
- He begins the next season with one gift if a chick has just fledged and some kinds of tree, but not all, have died out. It's a fruit of the missing kind that's worth least. Otherwise his throat is empty.
- The goal's season is set the first time that four young have homes, and never changes in that forest.

A home bears 2 fewer fruits than its kind, and monkeys neither go for it nor eat there. Each of those two rules is proved by itself. That a season applies them to every home is only tested.

Saving:
- The bytes that are written for a game read back as that game, and opening a folder that has a save gives that game, never a new one.
- If the save can't be read when the game starts, it's left alone, and nothing is saved.
- Unless `--folder` is given, the folder's path is absolute.
- The folder is opened once, and all reading and saving goes through it, so a save can't land in another folder that has since taken its name.
- Saving doesn't change the game. Neither a new game nor one whose save failed is taken for saved. When the screen closes, a game that has changed since its last save is saved, or else play ends in a failure.
- Play ends without a failure only if a game was read from the folder after the screen closed.
- The last save writes only the game that's being played. If that hasn't changed since it was saved, it's written only after the file was tried and gave no game.

A move's save overwrites whatever is there, even a backup that was copied in during play.

The proofs are about calls that finish, so they don't rule out a panic. After one in a key's handler, the terminal library puts the game back as it was before that key. They also take it on trust that this library passes on each key and keeps the game between keys, and that the disk keeps what it was given.

## What's checked as it runs
When a save is read, it's refused if its checksum is wrong, or if it breaks a rule about the game's state, as when a fruit is in two places or a home isn't fit.

## What's only tested
Which keys reach a page, what the rest of them do there, that no held key both opens and closes the celebration, that only `q` works in a window that's too small, and all that's shown on the screen, including the map's colors on a terminal with 16 or 256, a load's news and its count of fruits, the `+` and `*` forecasts, whether a home would still be fit, the counts of chicks raised and young gone, and when the celebration appears. His strength, what he learns, the rest of what the monkeys do, how gaps open and close, the first forest and that it has no young or goal yet, the food and eggs that a season starts with, how long a tree lives, when fruit ripens and rots and how much there is, and tracing a tree's ancestors beyond its own seed.

So is the rest of saving: which variable chooses the folder, that the game is read from the file that it was saved in, handed to the screen as it was, and saved within a second of each move and before Ctrl-Z, that a save that's lost or damaged during play is written again on the way out and before Ctrl-Z, that a failure is reported, that a crash or a power cut leaves a whole save, that the checksum notices damage, that two copies can't share a folder, and that older saves still load.
