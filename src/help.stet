// The opening page, which explains the game.
import extra/term_ui as ui
import extra/tui { Style }
import ./palette

const horse_picture: List<Text> = [
  `      /\ /\`,
  `     /  "  \))`,
  `    /  o    \)))`,
  `   /         \)))`,
  `  /    _,     \)))`,
  ` (o _-'  \     \))`,
  `  '-'    |      \`,
]

const aim = "You are a kelpie. Collect villagers, and get as many as you can into the loch before "
  + "dawn. Each rider aboard at a splash scores one."

const suspicion_rule = "A turn raises a rider's suspicion by the distance that it adds to their "
  + "shortest open route. Once it's past their limit, they hop off at the next junction. But "
  + "nobody blames a horse for going round a shut gate or a flock, and from the shore it's too "
  + "late to jump."

const flock_advice = "Lead or chase a flock to close a rider's best route."

pub fn show() {
  ui.column(width: :fixed(80), gap: 1, padding: (2, 0), () => {
    ui.row(gap: 2, () => {
      ui.column(width: :fixed(20), () => portrait())
      ui.column(width: :fill, () => story())
    })

    ui.row(() => {
      ui.column(width: :fixed(36), () => symbols())
      ui.column(width: :fill, () => keys())
    })

    ui.label("Time only passes when you act. Press Enter to trot out.", style: palette.strong)
  })
}

fn portrait() {
  for line in horse_picture { ui.label(line) }
  ui.label(" ~  ~ ~~~~~~~~~~~ ~ ", style: palette.water)
  ui.label("   ~    ~   ~    ~  ", style: palette.water)
}

// The page is full, so there's no room for a blank line before the advice.
fn story() {
  ui.label("A Perfectly Ordinary Horse", style: palette.splash)
  ui.text(aim)
  ui.label("")
  ui.text(suspicion_rule)
  ui.text(flock_advice)
}

fn symbols() {
  entry(" ♞A ", palette.horse, "you, with Ailsa aboard")
  entry("(B)", palette.villager(1), "Blair, waiting for a ride")
  entry("─2─", palette.plain, "a lane's length, if not 1")
  entry("[ ]", palette.caution, "an open gate")
  entry("[X]", palette.danger, "a shut gate")
  entry("baa→", palette.strong, "a flock, filling a lane")
  entry("BAA→", palette.strong, "a flock, following you")
  entry("zzz→", palette.strong, "a chased flock, dozing")
  entry("ba3→", palette.strong, "a flock, in a lane 3 long")
  entry("═══", palette.water, "a way into the loch")
}

fn keys() {
  entry("←↑↓→", palette.strong, "gallop (or wasd, or hjkl)")
  entry("Space", palette.strong, "kick the gate beside you")
  entry("g", palette.strong, "graze for a minute")
  entry("b", palette.strong, "bleat: lead a flock, or let it go")
  entry("", palette.strong, "(flocks hear it one gallop away)")
  entry("c ←↑↓→", palette.strong, "chase a flock beside you that way")
  entry("Tab", palette.strong, "show each villager's route")
  entry("?", palette.strong, "show this page")
  entry("q", palette.strong, "quit")
}

fn entry(symbol: Str, style: Style, meaning: Str) {
  ui.row(() => {
    ui.row(width: :fixed(7), () => ui.label(symbol, style: style))
    ui.label(meaning)
  })
}
