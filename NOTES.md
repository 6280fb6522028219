# Notes

README.md explains the words that these rules use, such as *beside*, *need* and *fall short*.

## Rules that must always hold
1. A rider's suspicion rises by just the distance that the horse's turn adds to their shortest open route, and by nothing else. It never falls.
2. A rider never expects the horse to pass a shut gate, a flock or the loch, and the horse can't set off into a shut gate or a flock either.
3. A rider whose limit is passed hops off at the next junction. One who is at or under it stays on until their destination or the loch.
4. The player scores one for each rider aboard at a splash, and nothing in any other way.
5. The horse is never stuck: gates alone cut nowhere off, and every night ends.
6. Every newcomer needs 11 at most, and their limit is at most 2 under that need. That's by dusk's gates while the gates fall short, and otherwise by the gates as they stand.
7. At most one flock follows the horse, and it's always beside the horse, facing it.
8. No two flocks ever share a lane, and none is ever in a gated lane or a way into the loch.
9. A bleat calls one flock at most, and brings it just one lane. With a flock beside the horse, it calls no other, and moves none out of its lane.
10. The screen is true all night, though a dialog or spray may cover part of the map. The map shows the lanes, gates, flocks and people as they are, and every lane's length, whether or not a flock is in it. No number means 1. The table and Tab show the shortest open routes, and the villager whom Tab names is the one whose route the map shows.
11. What the screen says that a turn will do to each rider is what it does.
12. Asking to quit, and then staying, changes nothing in the night.
13. Quitting by any key prints the night's number and score, once.

## Other rules

### Riders and newcomers
- The horse can carry all five villagers, which the map shows as `♞A-E`.
- A rider who reaches their destination gets down. That counts as arriving even if the same turn passed their limit.
- A newcomer's need is reckoned by a way to the loch that doesn't pass their destination.
- A newcomer prefers a place that's at least three steps away on the grid, and then one that fewer than two others are bound for.
- A newcomer who would need more than 11, or would have to pass their destination to reach the loch, gets a junction and a destination that need 11 at most. They have the same preferences, and after those, they come out as near as they can to where they would have.

### The glen
- The horse starts in the loch, and may leave by either way in.
- Lanes are 1 to 3 furlongs long.
- A night has the first glen of its number in which the gates don't fall short.
- A newcomer who comes out after a kick goes by the gates as that kick left them.
- Every kick that leaves the gates falling short brings the warning, even one that opens a gate, or finds them falling short already.

### The sheep
- A flock may pen the horse in, which must then chase it off or wait for it to leave. When a follower bars a gallop, the news says how to let it go.
- The news says when a flock has come to a call. When a bleat is refused, it blames the gate or the loch if a flock is just beyond such a lane, and otherwise says that none is within earshot. It blames a shut gate too, since kicking it open wouldn't help.
- A follower that's chased stops following. Chasing another flock leaves the follower as it is. A chased flock faces the way that it ran.
- If the sheep move during an action, a flock that it has just let go or left behind wanders, and one that it has just chased wakes.

### The screen
- News of a flock that's left behind comes after any news of villagers, grumbles included, and is never dropped.
- The table shows `?` for a distance when no route is open.
- When the villager whom Tab has chosen is replaced, Tab names and shows the newcomer. At dawn the name moves to the bottom line, clear of the score.
- While the terminal is too small, the game waits and takes no moves, and `q` quits at once. A question about quitting or chasing waits too.

### Questions
- With no flock beside the horse, `c` is refused at once, even if one is within earshot.
- A gallop key closes the chase's question, even if the chase is refused. Only a lowercase `y` confirms quitting.
- Ctrl-C quits during either question. Any other key that isn't an answer only withdraws it, even Tab, `?` and Ctrl-Z, and leaves the news as it was.
- Pasted text doesn't close a question, and nor does a key whose code the game doesn't know, such as the keypad's center.
- An action that's refused isn't a night's first action, and nor is Tab or `?`, so `q` still quits at once after those.

### A night's beginning and end
- A night's number is from 0 to 4294967295. The same number and the same keys give the same game.
- A lane that's begun before dawn is finished. At dawn, `b` and `c` do nothing, and riders who are still aboard score nothing.
- Nothing is saved. A signal prints nothing, even SIGINT from another program, or the SIGHUP of a closed terminal.
