# Reviews

## 2027-01-07, at d0f0766
No bug found.

What I tried:
- In the built program, on a terminal: the ticket's cases 1 and 2, a game played to the goal with a restart at the celebration, and a forest played to its end. Also pasted text, odd bytes, keys after `q`, windows from 1 by 1 to 290 by 90, bad options and the largest forest number.
- Saving: Ctrl-Z, a closed window, SIGTERM, SIGINT, SIGHUP and SIGQUIT straight after `f`, and a second copy, also through a link. Saves that were empty, cut short, lengthened, changed by a bit, or had a fruit in two places under a right checksum were all refused, as were a link, a pipe and a folder in the save's place.
- 36 saves written by three earlier versions (7aae3b7, 5dada74 and 1a9f8de). Each came back with the same turn, map and panel, apart from the new `*` marks and count of homes, and played on.
- Through a `Session`, with the test player and random slips: 120 forests for 15 seasons, 3,000 for 2, and one for 1,500. Each `f` gave the same game as its fruits one by one, with all their news on the screen. After each season the game read back from its bytes, and the page of the young foretold how many homes were kept.

I read the screens as text, and didn't look at the colors.

For the owner to decide. None of these counts as a bug, and NOTES.md names all but the first, at least in part:
1. **A save that's deleted or damaged during play isn't written again until the next move.** In forest 7, type Enter and `llljf`, wait two seconds, delete `forest.save` and press `q`. It exits with 0 and no warning, and the game is gone. NOTES.md says that it's saved "on the way out", but that's only if it has changed.
2. **A backup that's copied in during play is overwritten** after the next move, without a word.
3. **If the folder is deleted during play, the game can't be rescued.** The warning shows, but making the folder again doesn't help, and `q` gives the game up without asking.
4. **A held Enter runs through the seeds' fates and the celebration.** After five Enters at the end of the goal's season, the next season is on the screen, and neither page can be seen again. The page of the young still gives the goal's season.
5. **`n` on a lost forest asks nothing and keeps nothing,** not even the season in which the goal was reached.
6. **A second `f` cuts a long load's news to four lines,** even though it's refused and takes no turn. In one game, "He passes 8 fruits through the slit." and the line after it gave way to "His throat is empty." This bears on the open question in NOTES.md. Such news is rare: 2 loads had it in the 3,000 short games, and none in the longer ones.

## 2027-01-07, at 1b56b0d
No bug found. This review looked where the one above didn't, and that one's six gaps still stand.

What I tried:
- The rules that are only tested, against a separate model written from NOTES.md. The test player, with random slips and fasts, played 150 forests for 10 seasons each through a `Session`, one fruit at a time. All 250,000 screens agreed with the model on the monkeys, the crops, what he sees and learns, his strength, the panel and the `+` and `*` marks. So did the list of trees, the seeds' fates, who settled, the gifts and the celebration. That took in 651 lost broods, 3,944 weak hops, 383 gifts and 11 goals. The model took each season's gaps and ripening turns from the game.
- Where it saves: `HOME` and `XDG_DATA_HOME` unset, empty, relative or behind links, one game's folder inside another's, and folder names that are odd, very long or not UTF-8.
- Saving under a held key, on a terminal whose output has stalled, with writes that fail and then work again, and with 60 SIGKILLs around the last save. The save was always whole, and a failed one showed its warning and was tried again.
- Ctrl-Z, a second copy, `bg`, a resize and `fg` in a real shell, which got its terminal modes back. Also reports from the terminal that contain the game's keys, no terminal at all, and README.md's command to build a release.
- The map's colors under seven settings of `TERM`, and with `NO_COLOR`. I read the color codes that were sent, and didn't see them on a display.

For the owner to decide. Neither counts as a bug, and NOTES.md names neither:
1. **On a 16-color terminal, the leaves and most gaps' dots are drawn in their own background's color.** With `TERM` set to `xterm`, `linux` or `screen`, leaves are green on green, so the brighter ones that show how far he sees are gone. Gaps with light 1 to 6 are all one yellow, so the map doesn't tell a fig's light from a laurel's. The game can still be played, since gaps differ from leaves, `+` and `*` show, and the status line gives the light where he is.
2. **A relative `XDG_DATA_HOME` gives a different game in each working folder.** With it set to `~/.local/share` and the `~` left unexpanded, play in one folder, quit, and start in another. A new game opens without a word, and each working folder now holds a folder named `~`. The first game is still there. The XDG convention is to ignore a relative path, though README.md's words allow this.
