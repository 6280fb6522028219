# Reviews

## 2027-01-08, at 257cfac
**No bug found.**

### What was tried
- 603 whole nights on the built program (0 to 599, 2147483647, 2147483648 and 4294967295), judged from the screen alone by a separate model of the rules. It checked the map, distances, forecasts, Tab's routes, news, refusals and score. The nights had about 2,000 calls of a flock, 2,300 chases and 3,300 duckings.
- 24,597 newcomers on 3,000 nights of random play with kicks. Each needed 11 at most, and had a limit and a destination that NOTES.md allows.
- Making nights 0 to 99,999, which are all that the game picks at random. None crashed, and each had six places, three flocks, gates and two ways into the loch. 621 first glens were replaced, which is README.md's one in 160.
- The ticket's seven cases as far as their bleats, and README.md's four duckings.
- `b`, `c` and `q` twice over, a splash or a chase in the last minute, keys typed past dawn, the same keys again after `r`, and 50,000 random keys in bursts.
- Esc, pasted text and resizing during a question, Ctrl-Z and `fg`, bad UTF-8, terminals from 1 by 1 to 1000 by 500, no terminal, and bad values of `--night`.
- README.md's exception, where a newcomer may need more than 11, wasn't reached. On nights 0 to 4,999, shutting any one gate still leaves five or more junctions that need 11 at most. Several shut gates were only tried in random play.

### For the owner to decide
These are as NOTES.md says, but could trip a player up.
1. **A flock hides its lane's length,** so a player can't tell what moving it will do to a route. On night 151, after `s s`, the flock within earshot hides a 3, and the help page says that a lane with no number is 1. After `b`, Ewan has 9 to go. That's right, and the ticket's 7 looks like this very mistake. Should the map show the length too?
2. **A flock within earshot doesn't come through an open gate, or down to the loch.** `s b` on night 13 and `b` on night 6 are refused, at no cost in time. The ticket and the help page give no such exception. Should it stand?
