# Figs Through the Slit

This is a turn-based game for the terminal, about feeding a family and sowing the forest that will feed the next one. You play a male hornbill whose mate is sealed inside a hollow trunk with her eggs. You learn when the scattered trees ripen, beat the monkeys to them, and pass the fruit to her through a slit. The seeds from his own meals become the trees of later seasons.

The goal is a forest in which four of their young have homes at once.

## Building and starting it
You need the Stet toolchain, and a terminal of at least 80 columns by 24 rows. The first command builds the game. The second starts one in a random forest, or goes on with the one that's saved.

    stet release -o out/figs
    out/figs

The game saves itself as you play, in `$XDG_DATA_HOME/figs` or else in `$HOME/.local/share/figs`. To keep another game, give it its own folder with `--folder`, whose path may be relative. `--forest` chooses a new game's forest by number.

An `XDG_DATA_HOME` or a `HOME` that isn't an absolute path, such as one with an unexpanded `~`, counts as unset. If both are unset, the game doesn't start until you give it `--folder`. Quit before you copy a backup into the folder, or the next move's save will overwrite it. Older saves still load, but once this version has saved a game, an older one may refuse it.

## A first trip
Start a new game in forest 7, in a folder that doesn't exist yet.

    out/figs --folder first-trip --forest 7

It opens on the help, which explains the map's symbols. Type these keys to fetch some figs and bring them home. The turn is at the top of the screen, and the family's food is beside the bar under FAMILY.

| Keys | What happens | Turn | Food | What the screen says under the map |
|-|-|-|-|-|
| Enter | The help closes. He's at the nest, `[@]`, and a fig tree with nine ripe fruits, `F●9`, is nearby. | 0 | 80 | At the slit. Space passes her the top fruit. |
| `lllj` | He hops three spots east and one south, into that tree. | 4 | 76 | In fig 1, with 9 ripe. Space picks one. |
| `f` | He picks all that he can carry. | 12 | 68 | He tosses 8 fruits into his throat. |
| `khhh` | He hops back to the nest. | 16 | 64 | At the slit. Space passes her the top fruit. |
| `f` | He feeds her. | 24 | 128 | He passes 8 fruits through the slit. |

Press `q` to quit. The same command then goes on from turn 24.

## How to play
Nothing moves until you do.

| Key | What it does |
|-|-|
| arrows, or `h` `j` `k` `l` | Hop one spot. The letters go west, south, north and east. |
| space | Pick a fruit, or at the nest, pass one in. |
| `f` | Pick a whole load, or at the nest, pass in as much as she can take. Each fruit takes a turn. |
| `e` | Eat the last fruit that he picked. |
| `.` | Wait a turn. |
| `t` | List the trees, and trace each one to its seed. |
| `y` | List the young and their homes. |
| `?` | Show the rules and the map's symbols, on two pages. |
| Escape | Close the trees, the young or the help. Enter does too, and so does the key that opened the page. |
| Enter | Let the years pass once a season is over, or end the goal's celebration. |
| `c` | Close the list of seeds' fates. It's shown only once, so when you close it or quit, it's gone. |
| `n` | Begin again in a new forest, once the last tree has fallen. |
| `q` | Quit. |

**Feed the family.** He carries up to 8 fruits in his throat, and the last one in is the first out. A season is 200 turns. The three eggs hatch on turn 40, and the family then eats much more, so stock the nest before that. Every 10 turns in a row with no food cost an egg or a chick, and the season ends early if none is left. The chicks that live to its end *fledge*, which means that they leave the nest and become his *young*.

**Eat too.** His *strength* drops by 1 a turn, and meals restore it. With none left he has to rest for a turn before each hop, but he never dies.

**Sow the forest.** Each meal's seed falls 12 turns later, wherever he is. It grows only in a gap in the leaves that's bright enough and not crowded by other trees. There are three kinds of tree, which are fig, laurel and nutmeg, and the richer the fruit, the more light and room its seed needs. While he has seeds inside him, `+` marks the spots where the next one to fall would grow. When a season ends he *roosts*, which means that he stays where he is until his last seed has fallen. Years then pass, in which old trees die and new ones grow, and a list shows the fate of each seed.

**Make homes.** A tree is *fit* for a home if he sowed it, and trees of both other kinds stand within 4 hops. A young settles in a fit tree that has no other home that close, and leaves for good if it finds none. A `*` takes the place of a `+` where the seed's tree could also be a home. A home has a small letter on the map, as in `f●7`. If a kind of tree has died out, the chicks that have just fledged leave him a *gift*, which is one fruit of that kind. He begins the next season with it in his throat, and can eat it to sow that kind again.

NOTES.md has the finer rules.

## What's proved
The game is written in Stet, whose compiler proves the following for every game and every key. `stet prove` checks the proofs.

A key does at most one thing to the game. It makes one move, picks or passes a load, lets the years pass after a season has ended, ends the goal's celebration, or replaces a forest that has no trees left.

Of the keys that reach a page, only Enter opens the list of seeds' fates, only `c` closes it, and `c` does nothing else.

A move is a hop, a pick, a pass through the slit, a meal or a wait. Each keeps these rules, which are written out in src/move_rules.stet:
- A move is refused just when it can't be made, and then the game doesn't change. Only a hop moves him, and by one spot.
- A move takes one turn. A hop with no strength takes two, and isn't made if the season ends on the first. Once the season has ended, the clock runs on only while he roosts until his last seed falls.
- Whether he eats or feeds the family, the fruit that comes up is the latest pick still in his throat. A gift from the fledglings counts as the first pick.
- Each fruit that he picks is from the tree that he's in. A pick leaves that tree with less fruit, and no tree gains any, except by ripening during the move.
- For the rest of the season, each pick or gift is in exactly one place: his throat, the family, his gut or the ground.
- The family's food rises only when he passes a fruit, by just its worth, and falls by just what they eat.
- Each fruit that he swallows falls as one seed exactly 12 turns later, on the spot where he is then. If the season ends first, it falls where he roosts, before the years can pass.
- One egg or chick is lost for every 10 turns in a row with nothing to eat, and never while there's food in the nest. A fruit that's passed on the tenth turn is in time.
- No move changes the homes, the news of the young or the goal.

Only `f` can move a load. It keeps these rules, which are in src/load_rules.stet:
- It's one pick, or one pass, for each of its fruits, and each keeps the rules above. It ends just when no more can be made, and if not even one can, the game doesn't change.
- It takes exactly one turn for each fruit. If it ends the season, he then roosts as after any move.
- He doesn't hop or eat, and the years don't pass.

When the years pass, these rules hold. They're in src/seedling_rules.stet, src/home_rules.stet and src/new_season_rules.stet:
- Each dropped seed is judged once. It becomes one tree, on that spot and of that species, if the spot has the light and room that its species needs, and never otherwise.
- The trees that then stand are just those new ones, and the old ones that have seasons left. No seed is carried into the next season.
- A young keeps its home just if that tree is still fit: it was sown, it stands, and both other kinds stand within 4 hops. The rest and the new fledglings choose in order of number, each takes the best tree that's left to it, and one leaves only if there's none.
- Every home is fit and at least 5 hops from every other. Each young that had a home or has just fledged then has exactly one home or is recorded as leaving, and one that has left never gets a home again.
- He begins the next season with one gift if a chick has just fledged and some kinds of tree, but not all, have died out. It's a fruit of the missing kind that's worth least. Otherwise his throat is empty.
- The goal's season is set the first time that four young have homes, and never changes in that forest.

A home bears 2 fewer fruits than its kind, and monkeys neither go for it nor eat there. Each of those two rules is proved by itself. That a season applies them to every home is only tested.

Saving keeps these rules:
- The bytes that are written for a game read back as that game, and a folder that has a save opens with that game or not at all.
- If the save can't be read when the game starts, it's left alone, and nothing is saved.
- Unless `--folder` is given, the folder's path is absolute.
- The folder is opened once, and all reading and saving goes through it, so a save can't land in another folder that has since taken its name.
- Saving doesn't change the game. Neither a new game nor one whose save failed is taken for saved. When the screen closes, a game that has changed since its last save is saved, or else play ends in a failure.
- Play ends without a failure only if a game was read from the folder after the screen closed.
- The last save writes only the game that's being played. If that hasn't changed since it was saved, it's written only after the file was tried and gave no game.

The proofs are about calls that finish, so they don't rule out a panic. After one in a key's handler, the terminal library puts the game back as it was before that key. They also take it on trust that this library passes on each key and keeps the game between keys, and that the disk keeps what it was given.

## What's checked as it runs
When a save is read, it's refused if its checksum is wrong, or if it breaks a rule about the game's state, as when a fruit is in two places or a home isn't fit.

## What's only tested
The rest of the game has tests but no proofs. `stet test --scripts` runs them.

**The keys.** It's only tested that each key chooses the move or the page that the table above gives. The same goes for the rules that no held key both opens and closes the celebration, and that only `q` works in a window that's too small.

**The screen.** Nothing that's shown is proved. Tests read back the pages, the news and the counts of chicks and young, and play the first trip above. They check the map's colors on terminals with 16 and with 256, and when the celebration appears. They also check the forecasts, which are the `+` and `*` marks and whether a home would still be fit.

**A season.** The food and eggs that a season starts with are only tested. So are his strength, what he learns about the trees, and what the monkeys do away from homes. Tests also check when fruit ripens and rots, and how much a tree bears.

**The forest.** Tests check how a new forest is laid out, and that it has no young and hasn't reached the goal. They check how gaps open and close, how long a tree lives, and that its ancestors can be traced beyond its own seed.

**Saving.** These parts of it are only tested:
- The right variable chooses the folder, and two copies of the game can't share one.
- The game is read from the file that it was saved in, and reaches the screen as it was. Older saves still load.
- The game is saved within a second of each move, and before Ctrl-Z suspends it.
- A save that's lost or damaged during play is written again on the way out, and before Ctrl-Z.
- A failure to save is reported.
- A crash or a power cut leaves a whole save, and the checksum notices a damaged one.
