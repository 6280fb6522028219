# A Perfectly Ordinary Horse

A turn-based game for the terminal. You are a kelpie. Give villagers rides, and edge toward the loch along routes that still look like the way to their destinations. Each rider aboard at a splash scores one, and dawn comes in 150 minutes.

    stet build
    tmp/main              # plays a random night
    tmp/main --night 1    # plays night 1. For a first ducking, press Enter, ← and →

It needs a UTF-8 terminal of at least 80 by 24.

## How to play

| Key | What it does |
|-|-|
| arrows, `wasd` or `hjkl` | Gallop to the next junction, which takes a minute for each furlong |
| Space | Kick the gate beside you open or shut, which takes a minute |
| `g` | Graze for a minute |
| `b` | Bleat, to make a flock follow from up to one gallop away, or to let your follower go. It takes a minute |
| `c`, then a gallop key | Chase a flock that way, which takes a minute. Any other key, even `q`, only withdraws the question |
| Tab | Show each villager's shortest open route in turn. A line below the map names them and their destination, and says if no route is open or their ride has ended |
| `?` | Explain the map's symbols |
| `q` | Quit. From your first action until dawn it asks first: `y` quits, and any other key only withdraws the question |
| Ctrl-C | Quit at once, with status 130 |
| `n`, `r` | At dawn, play a new night, or the same one again |

Either way of quitting prints the night's number and score, so you can play that night again with `--night`.

A turn raises a rider's suspicion by the distance that it adds to their shortest open route. Once it's past their limit, they hop off at the next junction. But they only count lanes that are open, so kick a gate shut or put a flock in the way, and the road to the loch may become the honest one.

A newcomer can be ducked for a suspicion of 11 at most, and their limit is at most 2 under what it takes. That's reckoned without the flocks, and as the gates stand when they come out, unless the gates fall short.

A ducking that needs 11 at most is *within reach*. The gates *fall short* while fewer than half of the 38 junctions where a villager can wait have a ducking within reach. After a kick that leaves them so, the news is "The gate swings. Few folk can be ducked while the gates stand so." Newcomers then come out just as they would if the gates stood as at dusk, so **such a newcomer may need more than 11 until you put the gates back.** Suspicion, routes and the table always go by the gates as they stand.

The table below the map says how far each rider has to go, and what each turn would do to them:

      Villager   Bound for   Suspicion/limit  ←        ↑ 2 min  ↓ 1 min  → 1 min
    ♞ Chrissie   Kirk  11    0/1 ○                     +0       +2 off!  SPLASH

At dawn no turns are left, so the table forecasts none, and a rider's row says "still aboard, and dry".

Ten is a good night's work, and twenty is a legend's.

### Working the sheep

| On the map | The flock |
|-|-|
| `baa→` | Wanders on when the sheep move, every five minutes |
| `BAA→` | Follows you, and never wanders |
| `zzz→` | Dozes after a chase. When the sheep next move, it only wakes |

The arrow shows which way it faces. In a lane of 2 or 3 furlongs, the length takes the place of its last letter, as in `ba3↓`, `←BA2` and `zz2→`, so a flock with no number is in a lane of 1.

Each flock closes its lane to you, to riders' routes and to other flocks. A flock is *beside* you if its lane ends at your junction. A lane is *free* if it has no gate and no flock, and isn't a way into the loch. *First* means in the order west, north, south, east.

**Lead a flock to close the lane behind you,** so that no rider expects you to turn back. At `b`, the first flock beside you turns and follows, entering each lane that you take. It's left behind at a gate or the loch, and another `b` lets it go. On night 196, `a b w d d s a` ducks Davina without raising a doubt.

**A bleat carries one gallop.** A flock is *within earshot* if its lane ends at a junction that's one gallop from you, however long the lanes are, and even if it's dozing or facing away. With no flock beside you, `b` calls one into the lane between you, where it faces you and follows. That lane has to be free, so none comes through a gate or down to the loch. If several can come, it's the first way from you, and then the first flock as seen from that junction. On night 151, `s s b w w` ducks Ewan.

**Chase a flock to close a rider's best route, or to clear your own.** With a flock beside you, press `c` and a direction. If that lane is free, your follower goes into it, or else the first flock beside you does. If it holds a flock, that one runs out of the far end into a free lane: straight on if it can, or else the first. A chased flock dozes, and can be led or chased again. On night 160, `s d c s a w` ducks Eachann.

## What's proved

These hold on every night, whatever the player does, unless the game crashes.

**Riders**
- The route that a rider expects is open, and no open route is shorter. It passes no shut gate and no flock, and doesn't enter the loch.
- A turn on dry land raises a rider's suspicion by exactly what it adds to that route, as the lanes stood when the key was pressed. Following any shortest route adds nothing, and nor does kicking a gate, grazing, bleating or chasing. Suspicion never falls.
- The lane into the loch raises no suspicion, and nor does any turn while a rider has no open route.
- Nobody rides on past their limit. Nobody leaves within it, except at their destination or in the loch.
- The score rises by the number of riders aboard at a splash, and in no other way.
- A villager who is waiting stays put until the horse comes, and then mounts. Nobody waits at the loch, at a place, or where the horse or another villager is.
- Five villagers are out at once. One whose ride has ended is replaced after the next action, by a newcomer with no suspicion and a limit from 1 to 9.

**The horse**
- A gallop goes along one lane in the direction asked, at a minute a furlong, and never sets off into a shut gate or a flock. A flock that enters the lane later doesn't stop it. Kicking, grazing, bleating and chasing take a minute, and leave the horse where it is.
- An action that's refused changes nothing in the night. Grazing is never refused, and the others only for these reasons:
  - A gallop, if there's no lane that way, or it has a shut gate or a flock.
  - A kick, if there's no gate beside the horse.
  - A bleat, if no flock is beside the horse and none within earshot can come. The reason that it's given is a true one.
  - A chase, if no flock is beside the horse, or the lane that way neither is free nor holds a flock with somewhere to run.
- No action hangs, and the night is over once 150 minutes have passed.

**The sheep**
- At most one flock follows the horse, and it's always beside the horse, facing it.
- No two flocks share a lane, and none is in a gated lane or a way into the loch.
- Bleating, chasing and leading a follower each change just one flock, as "Working the sheep" says. That comes after a turn is judged, and before any time passes.
- A bleat calls one flock at most, and brings it just one lane. With a flock beside the horse, the bleat itself moves none, though one that's let go may wander in that same minute.
- At every fifth minute, even in the middle of a gallop, each wandering flock goes on by one lane or turns around. A dozing flock only wakes, and a follower stays as it is. Nothing else changes a flock.

**The glen**
- A kick swings the one gate beside the horse. Nothing else changes a gate, and nothing changes a lane, a place or the loch.
- However the gates stand, only a flock can cut one dry junction off from another.
- Each lane joins two neighboring junctions, and is the only one that does. A gated lane is one furlong long, and no junction has two gates.

**A fair chance of a ducking** is only partly proved. It rests on the game's own reckoning of the suspicion that a ducking needs, and of the junctions where a villager can wait. Both are only tested.
- Every newcomer needs 11 at most, and their limit is at most 2 under that need. That's by dusk's gates while the gates fall short, and otherwise by the gates as they stand when they come out.
- The game would crash if no vacant junction allowed such a newcomer. One always does, given that there are 38 junctions where a villager can wait, which is only tested.
- Each glen passes a check before its night begins, and the game would crash if 100 in a row failed. About one in 160 does. The check is that its gates don't fall short. That it counts the junctions rightly, and asks for half, is only tested, at dusk and after a kick alike.

## What's only tested

The proofs stop at the rules. They say nothing of the keys or the screen.

- That each key does its action, and that the map, the table, its forecasts, the route and the name that Tab shows, and the news are true. These are checked at each step of whole nights, and the map and the table cell by cell.
- That every lane's length can be read off the map, even with a flock in it.
- That a forecast's color matches its danger, that each villager has a color of their own, which their route shares, and that the horse is in reverse video. Other colors aren't checked.
- That `q` asks first while a night is under way, and that staying changes nothing.
- That quitting by any key prints the night's number and score once, and that a signal prints nothing.
- That `c` asks which way, that only a gallop key answers, and that a refused chase is given the right reason.
- That news of a flock fits beside the longest news of villagers.
- That a night's number keeps its game. Four nights with no bleat or chase are compared with their recorded screens.
- That the bottom line offers only keys that work, and that the table offers no turns at dawn.
- That the game rightly reckons what a ducking needs, which junctions are vacant, and whether the gates fall short, and that it only replaces a glen whose gates do.
- That while the gates fall short, newcomers come out just as they would by dusk's gates, and that a kick's news warns of it just then.
- That a glen has six places, three flocks, some gates and two ways into the loch.
- That wandering flocks only turn around when they can't go on.
- How a newcomer's name, junction and destination are chosen, and that their limit is at most 4 over their need.
- That nothing crashes. Indexes and arithmetic are checked at run time, and so is that nobody acts after dawn.

Whole nights of random play are also compared with a plain model of the rules, including the actions that are refused.
