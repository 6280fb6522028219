# A Perfectly Ordinary Horse

This is a turn-based game for the terminal, about leading people astray without their noticing. You are a kelpie, a water horse of Scottish tales, which lets people climb on its back and then carries them into the loch. This one only wants to give them a ducking.

You gallop through the lanes of a glen, collecting villagers who each name a destination and watch every turn. Edge toward the loch along routes that still look like the way there. Each rider aboard at a splash scores one, and dawn comes in 150 minutes, which only pass when you act. Ten is a good night's work, and twenty is a legend's.

## Running it

You need Stet, and a UTF-8 terminal of at least 80 by 24.

    stet build
    tmp/main              # plays a random night
    tmp/main --night 1    # plays night 1

## A first ducking

Run `tmp/main --night 1`, and press Enter to close the opening page. You'll see this map:

    A Perfectly Ordinary Horse        Ducked 0   Sheep move in 5   Dawn in 150 min
     Mill──────•───────(E)───────•────────•      Croft─2────•────────•──[ ]───•
      │        3                 2        │        │   ,,   │    ,,  │  ,,    2
      │        │   ♣             │    ,,  │   ,,   │        │        │        │
      •────────•────────•──────Forge──────•───2────•────────•──[ ]──Kirk─────(A)
      │       ba2↓      3  ,,   [X]                         │   ,,  baa↓     [X]
      │   ♣    │        │        │             ♣      ,,    │        │    ,,  │
     (B)       •───2────•───2────•       (D)───────•────────•───2────•        •
      2    ~    ~  ~             2        │       [ ]      [ ]       2        2
      │   ~   ~    ~        ♣    │    ,,  │        │    ♣   │        │        │
     (C)══════ ♞  ~  ~  •────────•───3────•        •        •───2────•───3──Manse
      │    ~   ║~   ~  baa↓      │        3        │                 │    ♣   │
      │  , ~  ~║   ~    │    ♣   │        │        │                 │        │
      •        •────────•───2────•──[X]───•───────Inn───────•────────•───2────•

You are the `♞`, standing in the loch, and the double lines are its two ways in. Lanes run from junction to junction, and each is one furlong long unless it shows a number. `(A)` to `(E)` are villagers who are waiting for a ride, and the names are the places that they may ask for. `[ ]` is an open gate, `[X]` is a shut one, and `baa↓` and `ba2↓` are flocks of sheep.

Press ← to gallop to `(C)`. The news, near the bottom of the screen, says `Chrissie climbs up: "To the Kirk!"` The table below the map says how far each villager has to go, and what each turn would do to a rider:

      Villager   Bound for   Suspicion/limit  ←        ↑ 2 min  ↓ 1 min  → 1 min
      Angus      Mill  10    0/8 ○○○○○○○○     waiting at (A)
      Bridie     Kirk  9     0/3 ○○○          waiting at (B)
    ♞ Chrissie   Kirk  11    0/1 ○                     +0       +2 off!  SPLASH
      Duncan     Mill  11    0/7 ○○○○○○○      waiting at (D)
      Elspeth    Inn   10    0/9 ○○○○○○○○○    waiting at (E)

Chrissie is 11 furlongs from the Kirk, with a suspicion of 0 and a limit of 1. North is the honest way, so it adds nothing. South would add 2, which is past her limit, so she'd hop off. East is the loch, and from its shore it's too late to jump.

Press →. The news says `SPLASH! In went Chrissie, boots and all.` The top line says `Ducked 1`, and you have 148 minutes left to duck some more.

## How to play

| Key | What it does |
|-|-|
| arrows, `wasd` or `hjkl` | Gallop to the next junction, which takes a minute for each furlong |
| Space | Kick the gate beside you open or shut, which takes a minute |
| `g` | Graze for a minute |
| `b` | Bleat, to make a flock follow from up to one gallop away, or to let your follower go. It takes a minute |
| `c`, then a gallop key | Chase a flock that way, which takes a minute. Any other key, even `q`, only withdraws the question |
| Tab | Show each villager's shortest open route in turn. A line below the map names them and their destination, and says if no route is open or their ride has ended |
| `?` | Explain the map's symbols |
| `q` | Quit. From your first action until dawn it asks first: `y` quits, and any other key only withdraws the question |
| Ctrl-C | Quit at once, with status 130 |
| `n`, `r` | At dawn, play a new night, or the same one again |

Either way of quitting prints the night's number and score, so you can play that night again with `--night`.

### Suspicion

A turn raises a rider's suspicion by the distance that it adds to their shortest open route. Once it's past their limit, they hop off at the next junction. But they only count lanes that are open, so kick a gate shut or put a flock in the way, and the road to the loch may become the honest one.

At dawn no turns are left, so the table forecasts none, and a rider's row says "still aboard, and dry".

### Working the sheep

Three flocks roam the lanes, and you can use them to close a route.

| On the map | The flock |
|-|-|
| `baa→` | Wanders on when the sheep move, every five minutes |
| `BAA→` | Follows you, and never wanders |
| `zzz→` | Dozes after a chase. When the sheep next move, it only wakes |

The arrow shows which way it faces. In a lane of 2 or 3 furlongs, the length takes the place of its last letter, as in `ba3↓`, `←BA2` and `zz2→`, so a flock with no number is in a lane of 1.

Each flock closes its lane to you, to riders' routes and to other flocks. A flock is *beside* you if its lane ends at your junction. A lane is *free* if it has no gate and no flock, and isn't a way into the loch. *First* means in the order west, north, south, east.

**Lead a flock to close the lane behind you,** so that no rider expects you to turn back. At `b`, the first flock beside you turns and follows, entering each lane that you take. It's left behind at a gate or the loch, and another `b` lets it go. On night 196, `a b w d d s a` ducks Davina without raising a doubt.

**A bleat carries one gallop.** A flock is *within earshot* if its lane ends at a junction that's one gallop from you, however long the lanes are, and even if it's dozing or facing away. With no flock beside you, `b` calls one into the lane between you, where it faces you and follows. That lane has to be free, so none comes through a gate or down to the loch. If several can come, it's the first way from you, and then the first flock as seen from that junction. On night 151, `s s b w w` ducks Ewan.

**Chase a flock to close a rider's best route, or to clear your own.** With a flock beside you, press `c` and a direction. If that lane is free, your follower goes into it, or else the first flock beside you does. If it holds a flock, that one runs out of the far end into a free lane: straight on if it can, or else the first. A chased flock dozes, and can be led or chased again. On night 160, `s d c s a w` ducks Eachann.

### Newcomers

When a ride ends, a newcomer comes out to wait at a *vacant* junction, which is a dry one with no place, villager or horse. What a ducking *needs* is the least suspicion that it would raise. A newcomer needs 11 at most, and their limit is from 2 under that need to 4 over it. That's reckoned without the flocks, and as the gates stand when they come out, unless the gates fall short.

A ducking that needs 11 at most is *within reach*. The gates *fall short* while fewer than half of the 38 junctions where a villager can wait have a ducking within reach. After a kick that leaves them so, the news is "The gate swings. Few folk can be ducked while the gates stand so." Newcomers then come out just as they would if the gates stood as at dusk, so **such a newcomer may need more than 11 until you put the gates back.** Suspicion, routes and the table always go by the gates as they stand.

## What's proved

These hold on every night, whatever the player does, unless the game crashes.

**Riders**
- The route that a rider expects is open, and no open route is shorter. It passes no shut gate and no flock, and doesn't enter the loch.
- A turn on dry land raises a rider's suspicion by exactly what it adds to that route, as the lanes stood when the key was pressed. Following any shortest route adds nothing, and nor does kicking a gate, grazing, bleating or chasing. Suspicion never falls.
- The lane into the loch raises no suspicion, and nor does any turn while a rider has no open route.
- Nobody rides on past their limit. Nobody leaves within it, except at their destination or in the loch.
- The score rises by the number of riders aboard at a splash, and in no other way.
- A villager who is waiting stays put until the horse comes, and then mounts. Nobody waits at the loch, at a place, or where the horse or another villager is.
- Five villagers are out at once. One whose ride has ended is replaced after the next action, by a newcomer with no suspicion and a limit from 1 to 9.

**The horse**
- A gallop goes along one lane in the direction asked, at a minute a furlong, and never sets off into a shut gate or a flock. A flock that enters the lane later doesn't stop it. Kicking, grazing, bleating and chasing take a minute, and leave the horse where it is.
- An action that's refused changes nothing in the night. Grazing is never refused, and the others only for these reasons:
  - A gallop, if there's no lane that way, or it has a shut gate or a flock.
  - A kick, if there's no gate beside the horse.
  - A bleat, if no flock is beside the horse and none within earshot can come. The reason that it's given is a true one.
  - A chase, if no flock is beside the horse, or the lane that way neither is free nor holds a flock with somewhere to run.
- No action hangs, and the night is over once 150 minutes have passed.

**The sheep**
- At most one flock follows the horse, and it's always beside the horse, facing it.
- No two flocks share a lane, and none is in a gated lane or a way into the loch.
- Bleating, chasing and leading a follower each change just one flock, as "Working the sheep" says. That comes after a turn is judged, and before any time passes.
- A bleat calls one flock at most, and brings it just one lane. With a flock beside the horse, the bleat itself moves none, though one that's let go may wander in that same minute.
- At every fifth minute, even in the middle of a gallop, each wandering flock goes on by one lane or turns around. A dozing flock only wakes, and a follower stays as it is. Nothing else changes a flock.

**The glen**
- A kick swings the one gate beside the horse. Nothing else changes a gate, and nothing changes a lane, a place or the loch.
- However the gates stand, only a flock can cut one dry junction off from another.
- Each lane joins two neighboring junctions, and is the only one that does. A gated lane is one furlong long, and no junction has two gates.

**A fair chance of a ducking** is only partly proved. It rests on the game's own reckoning of the suspicion that a ducking needs, and of the junctions where a villager can wait. Both are only tested.
- Every newcomer needs 11 at most, and their limit is at most 2 under that need. That's by dusk's gates while the gates fall short, and otherwise by the gates as they stand when they come out.
- The game would crash if no vacant junction allowed such a newcomer. One always does by gates that don't fall short, given that there are 38 junctions where a villager can wait, which is only tested.
- Each glen passes a check before its night begins, and the game would crash if 100 in a row failed. About one in 160 does. The check is that its gates don't fall short. That it counts the junctions rightly, and asks for half, is only tested, at dusk and after a kick alike.

## What's only tested

The proofs stop at the rules. They say nothing of the keys or the screen, and all of the following is only tested.

**The keys**
- Each key does its action, which is checked at each step of whole nights.
- While a night is under way, `q` asks first, and staying changes nothing.
- Pressing `c` asks which way, and only a gallop key answers.
- Quitting by any key prints the night's number and score once, and a signal prints nothing.

**The screen**
- The map, the table, its forecasts, the route and the name that Tab shows, and the news are true. These are checked at each step of whole nights, and the map and the table cell by cell.
- Every lane's length can be read off the map, even with a flock in it.
- A refused chase is given the right reason, and news of a flock fits beside the longest news of villagers.
- The bottom line offers only keys that work, and the table offers no turns at dawn.
- A forecast's color matches its danger, each villager has a color of their own, which their route shares, and the horse is in reverse video. Other colors aren't checked.

**Newcomers**
- The game rightly reckons what a ducking needs, which junctions are vacant, and whether the gates fall short.
- A newcomer's name, junction and destination are chosen as they should be, and their limit is at most 4 over their need.
- While the gates fall short, newcomers come out just as they would by dusk's gates, and a kick's news warns of it just then.

**The glen and its sheep**
- A glen has six places, three flocks, some gates and two ways into the loch.
- A new glen is only replaced if its gates fall short.
- Wandering flocks only turn around when they can't go on.

**Whole nights**
- Random play agrees with a plain model of the rules, including the actions that are refused.
- A night's number keeps its game. Four nights with no bleat or chase are compared with their recorded screens, apart from the bottom line, the length that a flock shows, and the table's turns at dawn. Four glens, and all but one of their first villagers, are recorded too.
- Nothing crashes. Indexes and arithmetic are checked at run time, and so is that nobody acts after dawn.

To check the proofs, run `stet prove`, and to run the tests, `stet test --scripts`. AGENTS.md says where things are in the code, and NOTES.md has the finer rules.
