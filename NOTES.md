# Notes

## Open questions
None.

## Rules that must always hold
1. A rider's suspicion rises by just the distance that my turn adds to their shortest open route, and by nothing else. It never falls.
2. A rider never expects me to pass a shut gate, a flock or the loch, and I can't set off into a shut gate or a flock either.
3. A rider whose limit is passed hops off at the next junction. One who is at or under it stays on until their destination or the loch.
4. I score one for each rider aboard at a splash, and nothing in any other way.
5. What the screen says that a turn will do to each rider is what it does.
6. I'm never stuck: gates alone cut nowhere off, and every night ends.
7. All through a night, the map shows the lanes, gates, flocks and people as they are, and the table and Tab show the shortest open routes.
8. Asking to quit, and then staying, changes nothing in the night.
9. Every newcomer needs 11 at most, and their limit is at most 2 under that need. That's by dusk's gates while the gates fall short, and otherwise by the gates as they stand.
10. The villager whom Tab names is the one whose route the map shows.
11. At most one flock follows me, and it's always beside me, facing me.
12. No two flocks ever share a lane, and none is ever in a gated lane or a way into the loch.
13. A night on which no bleat or chase takes effect plays just as it did before the horse could work the sheep, apart from the length that a flock shows, newcomers and a kick's news while the gates fall short, what Ctrl-C prints, and the table at dawn.
14. A bleat calls one flock at most, and brings it just one lane.
15. With a flock beside me, a bleat calls no other, and moves none out of its lane.
16. The map shows every lane's length, whether or not a flock is in it. No number means 1.
17. Quitting by any key prints the night's number and score, once.

## Other rules
- Five villagers are out at once, and the horse can carry them all, which the map shows as `♞A-E`. One who is waiting mounts as soon as the horse reaches their junction, and never tires of waiting.
- A rider who reaches their destination gets down, and scores nothing. That counts as arriving even if the same turn passed their limit.
- A rider's first chance to leave is the next dry junction. The lane into the loch gives none, so whoever is still aboard at the shore can be ducked.
- A turn adds nothing to a rider's suspicion while they have no open route.
- When a ride ends, a newcomer comes out after the next action, at a junction with no place, villager or horse.
- A limit is from 2 under to 4 over the suspicion that a ducking would need, but always from 1 to 9. That's reckoned when the villager comes out, by the gates that rule 9 names, with no flocks, and by a way that doesn't pass their destination.
- A newcomer who would need more than 11, or would have to pass their destination to reach the loch, gets a free junction and a destination that need 11 at most. Like any other, they prefer a place that's at least three steps away on the grid, and then one that fewer than two others are bound for. After that, they come out as near as they can to where they would have.
- The gates *fall short* while, as they stand, fewer than half of the 38 junctions where a villager can wait have a destination that needs 11 at most. They never do at dusk, since a night has the first glen of its number in which they don't.
- While the gates fall short, a newcomer's junction, destination and limit are just what they'd be if the gates stood as at dusk. One who comes out after a kick goes by the gates as that kick left them. Suspicion, routes and the table always go by the gates as they stand.
- Every kick that leaves the gates falling short brings the warning, even one that opens a gate, or finds them falling short already.
- The horse starts in the loch. It has two ways in, and the horse may leave by either.
- Lanes are 1 to 3 furlongs long. A gated lane is always 1, a junction has one gate at most, and only the horse moves gates.
- A flock is *beside* the horse if its lane ends at the horse's junction. A lane is *free* if it has no gate and no flock, and isn't a way into the loch. *First* means in the order west, north, south, east.
- A flock is *within earshot* if its lane ends at a junction that's one gallop from the horse. The lanes' lengths, the way it faces and whether it's dozing don't matter.
- There are three flocks, and the sheep move every five minutes. A flock that wanders goes on into a free lane, or turns around if there's none. A follower stays as it is, and a dozing flock only wakes.
- Every flock closes its lane, whether it wanders, follows or dozes.
- A turn is judged before the flocks move, and a flock never stops a gallop that has begun.
- A flock may pen the horse in, which must then chase it off or wait for it to leave. A follower won't leave until it's let go, and the news says so when one bars a gallop.
- A bleat lets the follower go. If there's none, the first flock beside the horse turns to face it and follows, even one that was dozing.
- With no flock beside the horse, a bleat calls one that's within earshot. It enters the lane between them, faces the horse and follows, and the news says that it has come to the call.
- A called flock can only come into a free lane. Of the ways from the horse by which one can come, the first is taken, and then the first flock as seen from that junction.
- If no flock can come, the bleat is refused. The news blames the gate or the loch if a flock is just beyond such a lane, and otherwise says that none is within earshot. It blames a shut gate too, since kicking it open wouldn't help.
- Once a gallop is judged, and before any time passes, the follower enters the horse's lane and faces its way. At a gate or a way into the loch, it stays where it is and is let go.
- A chase toward a free lane sends the follower into it, or else the first flock beside the horse. A chase toward a flock drives it out of its far end into a free lane: straight on if it can, or else the first. Any other chase is refused.
- A chased flock faces the way that it ran, stops following, and dozes. Chasing another flock leaves the follower as it is.
- A bleat or a chase takes effect before its minute passes. So if the sheep move during that action, a flock that was just let go or left behind wanders, and one that was just chased wakes.
- With no flock beside the horse, `c` is refused at once, even if one is within earshot. At dawn, `b` and `c` do nothing.
- While `c` asks which way, a gallop key answers and closes the question, even if the chase is refused. Ctrl-C quits. Every other key only withdraws it, even Tab, `?` and Ctrl-Z, and leaves the news as it was.
- News of a flock that's left behind comes after any news of villagers, grumbles included. It's short enough to fit beside the longest, so it's never dropped.
- The table shows `?` for a distance when no route is open.
- When the villager whom Tab has chosen is replaced, Tab names and shows the newcomer. At dawn the name moves to the bottom line, clear of the score.
- A lane that's begun before dawn is finished. Riders who are still aboard at dawn score nothing.
- A night's number is from 0 to 4294967295. The same number and the same keys give the same game.
- Nothing is saved. A signal prints nothing, even SIGINT from another program, or the SIGHUP of a closed terminal.
- An action that's refused isn't a night's first action, and nor is Tab or `?`, so `q` still quits at once after those.
- Only a lowercase `y` confirms quitting. Every other key but Ctrl-C only withdraws the question, even Ctrl-Z. Pasted text doesn't close that question or the chase's, and nor does a key whose code the game doesn't know, such as the keypad's center.
- While the terminal is too small, the game waits and takes no moves, and `q` quits at once. A question about quitting or chasing waits too.
