// Draws the glen and everyone in it.
import math { tau }
import random
import extra/tui { Frame, Style }
import ./glen { Flock, Glen, Lane }
import ./grid { Junction }
import ./night { Night }
import ./palette
import ./routes { Length }

// The cells from one junction to the next.
const column_step = 9
const row_step = 3

pub const height = (grid.rows - 1) * row_step + 1

const loch_picture: List<Text> = [
  " ~    ~  ~ ",
  "  ~   ~    ~   ",
  " ~  ~     ~  ~ ",
  "   ~    ~   ~  ",
  " ~  ~    ~ ",
]

// `traced` is the slot of the villager whose route is to be shown.
pub fn draw(edit frame: Frame, night: Night, traced: Size? = none) {
  draw_fields(edit frame, night.glen)
  draw_loch(edit frame, night.glen.loch)
  for lane in night.glen.lanes { draw_lane(edit frame, night.glen, lane) }
  if traced is some(slot) { draw_route(edit frame, night, slot) }
  for lane in night.glen.lanes { mark_lane(edit frame, night.glen, lane) }
  for at in grid.junctions() {
    (text, style) = junction_picture(night, at)
    put_on_junction(edit frame, at, text, style)
  }
}

// A ring of spray around the loch, which spreads as `age` grows.
pub fn draw_spray(edit frame: Frame, loch: Junction, age: Size) {
  (x, y) = position(loch)
  drops = 10 + 4 * age
  radius = 1.0 + 0.6 * F64(age)
  for drop in 0..drops {
    angle = tau * F64(drop) / F64(drops)
    across = nearest_cell(radius * angle.cos() * F64(column_step / row_step))
    down = nearest_cell(radius * angle.sin())
    frame.put(x + across, y + down, ["o", "°", "*"][(drop + age) % 3], palette.splash)
  }
}

fn nearest_cell(offset: F64) -> Int { offset.round().to_int() else panic("the spray is small") }

fn junction_picture(night: Night, at: Junction) -> (Text, Style) {
  if at == night.horse { return (horse_picture(night), palette.horse) }
  if at == night.glen.loch { return ("Loch", palette.water) }
  for place in night.glen.places {
    if place.at == at { return (place.name, palette.strong) }
  }

  for slot, villager in night.villagers {
    if villager.status == :waiting(at) { return ("({villager.initial()})", palette.villager(slot)) }
  }

  ("•", palette.plain)
}

fn position(at: Junction) -> (Int, Int) {
  (2 + grid.column(at) * column_step, grid.row(at) * row_step)
}

// Scatters trees and tufts. Their seed is the loch's position, so they stay where they are.
fn draw_fields(edit frame: Frame, glen: Glen) {
  var rng = random.new(glen.loch)
  for corner in grid.junctions() {
    if grid.neighbor(corner, :east) is none or rng.chance(0.4) { continue }
    (x, y) = position(corner)
    plant = if rng.chance(0.5) { "♣" } else { ",," }
    frame.put(x + rng.between(3, 5), y + rng.between(1, 2), plant, palette.heather)
  }
}

fn draw_loch(edit frame: Frame, loch: Junction) {
  (x, y) = position(loch)
  for row, line in loch_picture {
    put_centered(edit frame, x, y - loch_picture.size / 2 + row, line, palette.water)
  }
}

fn draw_lane(edit frame: Frame, glen: Glen, lane: Lane) {
  if lane.touches(glen.loch) {
    draw_line(edit frame, lane.ends, "═", "║", palette.water)
  } else {
    draw_line(edit frame, lane.ends, "─", "│", palette.faint)
  }
}

fn draw_route(edit frame: Frame, night: Night, slot: Size) {
  route = night.route_of(night.villagers[slot]) else return
  for leg in route {
    draw_line(edit frame, (leg.from, leg.to), "━", "┃", palette.villager(slot))
  }
}

fn draw_line(edit frame: Frame, ends: (Junction, Junction), across: Str, down: Str, style: Style) {
  (x, y) = position(min(ends.0, ends.1))
  if runs_across(ends) {
    frame.put(x + 1, y, across.repeat(column_step - 1), style)
  } else {
    for row in 1..row_step { frame.put(x, y + row, down, style) }
  }
}

// A gated lane is always one furlong, so a gate never hides a length.
fn mark_lane(edit frame: Frame, glen: Glen, lane: Lane) {
  if glen.flock_in(lane) is some(flock) {
    put_on_lane(edit frame, lane.ends, flock_picture(flock, lane.length), palette.strong)
    return
  }

  match lane.gate {
    some(:open) => put_on_lane(edit frame, lane.ends, "[ ]", palette.caution)
    some(:shut) => put_on_lane(edit frame, lane.ends, "[X]", palette.danger)
    none if lane.length > 1 => put_on_lane(edit frame, lane.ends, "{lane.length}", palette.plain)
    none => {}
  }
}

// A length of 2 or 3 takes the place of the flock's last letter.
fn flock_picture(flock: Flock, length: Length) -> Text {
  word = match flock.mood {
    :wandering => "baa"
    :following => "BAA"
    :dozing => "zzz"
  }

  sound: Text = if length > 1 { "{word[..2]}{length}" } else { word }
  match (runs_across((flock.from, flock.to)), flock.from < flock.to) {
    (true, true) => "{sound}→"
    (true, false) => "←{sound}"
    (false, true) => "{sound}↓"
    (false, false) => "{sound}↑"
  }
}

// A kelpie's back grows longer to fit its riders. A junction has five cells, and a sixth would hide
// part of a gate or a flock, so a full load is abbreviated.
fn horse_picture(night: Night) -> Text {
  riders = night.villagers.filter(villager => villager.status is :aboard)
  initials = riders.map(rider => rider.initial())
  match riders.size {
    0..=2 => " ♞{initials.join("")} "
    3..=4 => "♞{initials.join("")}"
    else => "♞{initials[0]}-{initials[initials.size - 1]}"
  }
}

fn runs_across(ends: (Junction, Junction)) -> Bool { grid.row(ends.0) == grid.row(ends.1) }

fn put_on_lane(edit frame: Frame, ends: (Junction, Junction), text: Str, style: Style) {
  (x, y) = position(min(ends.0, ends.1))
  if runs_across(ends) {
    put_centered(edit frame, x + column_step / 2, y, text, style)
  } else {
    put_centered(edit frame, x, y + 1, text, style)
  }
}

fn put_on_junction(edit frame: Frame, at: Junction, text: Str, style: Style) {
  (x, y) = position(at)
  put_centered(edit frame, x, y, text, style)
}

fn put_centered(edit frame: Frame, x: Int, y: Int, text: Str, style: Style) {
  frame.put(x - (text.char_count() - 1) / 2, y, text, style)
}
