# Reviews

## 2027-01-08, at 257cfac
**No bug found.**

### What was tried
- 603 whole nights on the built program (0 to 599, 2147483647, 2147483648 and 4294967295), judged from the screen alone by a separate model of the rules. It checked the map, distances, forecasts, Tab's routes, news, refusals and score. The nights had about 2,000 calls of a flock, 2,300 chases and 3,300 duckings.
- 24,597 newcomers on 3,000 nights of random play with kicks. Each needed 11 at most, and had a limit and a destination that NOTES.md allows.
- Making nights 0 to 99,999, which are all that the game picks at random. None crashed, and each had six places, three flocks, gates and two ways into the loch. 621 first glens were replaced, which is README.md's one in 160.
- The ticket's seven cases as far as their bleats, and README.md's four duckings.
- `b`, `c` and `q` twice over, a splash or a chase in the last minute, keys typed past dawn, the same keys again after `r`, and 50,000 random keys in bursts.
- Esc, pasted text and resizing during a question, Ctrl-Z and `fg`, bad UTF-8, terminals from 1 by 1 to 1000 by 500, no terminal, and bad values of `--night`.
- README.md's exception, where a newcomer may need more than 11, wasn't reached. On nights 0 to 4,999, shutting any one gate still leaves five or more junctions that need 11 at most. Several shut gates were only tried in random play.

### For the owner to decide
These are as NOTES.md says, but could trip a player up.
1. **A flock hides its lane's length,** so a player can't tell what moving it will do to a route. On night 151, after `s s`, the flock within earshot hides a 3, and the help page says that a lane with no number is 1. After `b`, Ewan has 9 to go. That's right, and the ticket's 7 looks like this very mistake. Should the map show the length too?
2. **A flock within earshot doesn't come through an open gate, or down to the loch.** `s b` on night 13 and `b` on night 6 are refused, at no cost in time. The ticket and the help page give no such exception. Should it stand?

## 2027-01-08, second review, at 193db4f
**No bug found.**

### What was tried
- Every setting of the gates on nights 0 to 99,999, to find README.md's exception. On 57 nights, some setting leaves five or fewer junctions that need 11 at most, and never fewer than three. Play then reached the exception on nights 2414, 41782, 42964 and 62621, and it went as NOTES.md says.
- 29,194 newcomers in random play with bleats and chases, against a separate model: their junction, need and limit, and that they prefer a place that's far off and not popular. 259 came out under the exception.
- Skilled play, found by a search and replayed on the built program: 100 whole nights, most of which scored 12 to 27, and 56 splashes with all five aboard. Each turn did what its forecast said, the news named everyone who left, and nothing was cut short.
- Rule 13, against a build of 024eeb8, from before the sheep could be worked. Nights 1000 to 1299 were played until dawn and compared after every six keys. The text was the same, apart from the line of keys.
- Making 99,997 nights spread over the rest of the range of numbers. None crashed.
- A terminal's own codes: rxvt's and the Linux console's keys, the keypad, arrows with modifiers or split across reads, mouse and focus reports, and replies to queries. None of their letters was taken for a move.
- SIGTERM, SIGHUP, SIGINT and SIGQUIT during a splash and each question. Each put the terminal back. Also a closed terminal, piped input or output, `TERM=dumb`, `TERM=linux`, and `?` or `q` during a splash.
- 100 nights in one run, which ended at 3 MB. The game uses no CPU while it waits.

### For the owner to decide
The two questions above are still open. These three look deliberate too.
1. **Ctrl-C prints no number or score.** On night 1, `a d` and Ctrl-C prints nothing, and exits with 130. That's usual for an interrupt, but README.md calls it quitting, and NOTES.md says "Quitting prints the night's number and score." The screen doesn't show the number before dawn, so a random night that's left this way can't be played again. Should it print, or should NOTES.md say that only `q` does?
2. **Under the exception, a newcomer can be hopeless, and nothing shows it.** On night 42964, press `s w s w s a a w`, Space, `w`, Space, `s w w s s s d d a a d w d s`. Effie comes out with the table's highest limit, 9, and ducking her needs 23. The worst need seen was 34. Is that rare enough to stand?
3. **A shut gate can bring newcomers to the shore.** On night 16, shutting the gate in the fourth row, between its fourth and fifth junctions, leaves only five junctions that need 11 at most, all near the loch. Newcomers then come out there, and the search scored 48, where its best on any other night was 30 and README.md calls 20 a legend's. Is that a fair trick?
