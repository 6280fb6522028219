# A Perfectly Ordinary Horse

A turn-based game for the terminal. You are a kelpie. Give villagers rides, and edge toward the loch along routes that still look like the way to their destinations. Each rider aboard at a splash scores one, and dawn comes in 150 minutes.

    stet build
    tmp/main              # plays a random night
    tmp/main --night 1    # plays night 1. For a first ducking, press Enter, ← and →

It needs a UTF-8 terminal of at least 80 by 24.

## How to play

| Key | What it does |
|-|-|
| arrows, `wasd` or `hjkl` | Gallop to the next junction, which takes a minute for each furlong |
| Space | Kick the gate beside you open or shut, which takes a minute |
| `g` | Graze for a minute |
| Tab | Show each villager's shortest open route in turn |
| `?` | Explain the map's symbols |
| `q` | Quit |

A turn raises a rider's suspicion by the distance that it adds to their shortest open route. Once it's past their limit, they hop off at the next junction. But they only count lanes that are open, so kick a gate shut or wait for a flock, and the road to the loch may become the honest one.

The table below the map says how far each rider has to go, and what each turn would do to them:

      Villager   Bound for   Suspicion/limit  ←        ↑ 2 min  ↓ 1 min  → 1 min
    ♞ Chrissie   Kirk  11    0/1 ○                     +0       +2 off!  SPLASH

Ten is a good night's work, and twenty is a legend's.

## What's proved

These hold in any glen, for every action that finishes.

- The route that a rider expects is open, and no open route is shorter. It passes no shut gate and no flock, and doesn't enter the loch.
- A turn on dry land raises a rider's suspicion by exactly what it adds to that route, as the lanes stood when the key was pressed. Following any shortest route adds nothing, and nor does kicking a gate or grazing. Suspicion never falls.
- Nobody rides on past their limit. Nobody leaves within it, except at their destination or in the loch.
- The score rises by the number of riders aboard at a splash, and in no other way.
- The horse never passes a shut gate or a flock. An action that's refused changes nothing in the night, and any other takes time.

## What's only tested

- That gates alone cut nowhere off, that open lanes can be taken in the direction pressed, and that a night ends at dawn.
- How glens and villagers are made up, how villagers mount, and how flocks wander.
- The keys and the screen, including that the table's forecasts come true.
- That no action crashes or hangs. Indexes and arithmetic are checked at run time.

Whole nights of random play are also compared with a plain model of the rules.
