# Notes

## Open questions
- **What is a rider's "first chance" to leave?** We take it to be the next junction on dry land. So the last lane, into the loch, gives none: whoever is still aboard at the shore gets a ducking.
- **What if no route to a rider's destination is open?** A turn can't add to a route that isn't there, so we raise no suspicion until one opens.

## Rules that must always hold
1. A rider's suspicion rises by just the distance that my turn adds to their shortest open route, and by nothing else. It never falls.
2. A rider never expects me to pass a shut gate, a flock or the loch, and I can't pass a shut gate or a flock either.
3. A rider whose limit is passed hops off at the next junction. One who is at or under it stays on until their destination or the loch.
4. I score one for each rider aboard at a splash, and nothing in any other way.
5. What the screen says that a turn will do to each rider is what it does.
6. I'm never stuck: gates alone cut nowhere off, and every night ends.
