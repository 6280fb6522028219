// One game, from dusk until dawn. Time only passes when the horse acts.
import random { Rng }
import ./glen { Flock, Glen, Obstacle, is_one_gate_swung }
import ./grid { Direction, Junction }
import ./herding
import ./landscape
import ./layout
import ./newcomers
import ./routes { Leg, Length }
import ./villager { Villager }

const minutes_till_dawn = 150
const minutes_per_flock_move = 5

// The gates fall short in about one new glen in 160, so no night comes near this. It lets us prove
// that making a night ends.
const max_glens_tried = 100

// A gallop takes a minute for each furlong, and the others take one minute.
pub type Action = gallop(Direction) | kick_gate | graze | bleat | chase(Direction)

// A villager whose ride has ended stays on the roster for one action, so the player sees how it
// went.
pub type Night {
  pub readonly glen: Glen,
  pub readonly horse: Junction,
  pub readonly villagers: List<Villager>,
  pub readonly score: Size = 0,
  pub readonly minute: Size = 0,
  rng: Rng,

  // The glen as it was before the horse had touched a gate.
  dusk: Glen,
}
  // Nobody rides on once their limit is passed, and nobody mounts already suspicious.
  claim every villager in @villagers { is_content(villager) }

  // Nothing has moved the loch or a place since dusk.
  claim @dusk.loch == @glen.loch and @dusk.places == @glen.places

  // The glen stays playable, however the gates swing and the flocks wander.
  claim layout.are_well_laid(@glen.lanes) and layout.is_joined_up(@glen.lanes, @glen.loch)
  claim every flock in @glen.flocks { @glen.is_on_pasture(flock) }
  claim layout.are_distinct(@glen.lanes) and layout.are_apart(@glen.flocks)

  // At most one flock follows, and it's beside the horse and facing it.
  claim every index, flock in @glen.flocks {
    if flock.mood is :following {
      flock.to == @horse and every other in @glen.flocks[..index] { other.mood is not :following }
    }
  }

  // Each villager who is waiting has a junction to themselves, so the map can show them all.
  claim every slot, villager in @villagers {
    if villager.status is :waiting(at) {
      newcomers.is_clear(at, @glen, @horse)
        and every index, other in @villagers { index == slot or other.status != villager.status }
    }
  }

spec fn is_content(villager: Villager) -> Bool {
  match villager.status {
    :waiting(_) => villager.suspicion == 0
    :aboard => villager.suspicion <= villager.limit
    :gone(_) => true
  }
}

// The same seed and the same actions give the same night.
pub fn Night.new(seed: Int) -> Night {
  claim terminates
  claim result.score == 0 and result.minute == 0 and result.horse == result.glen.loch
  claim not newcomers.gates_fall_short(result.glen) and result.dusk == result.glen
  claim result.villagers.size == 5
  claim every villager in result.villagers { newcomers.is_newcomer(villager, result.glen) }
  claim every villager in result.villagers { newcomers.has_fair_chance(villager, result.glen) }

  var rng = random.new(seed), villagers = List<Villager>()
  glen = glen_at_dusk(edit rng)
  for slot in 0..newcomers.slot_count {
    villagers.push(newcomers.make(slot, glen, glen.loch, villagers, edit rng))
  }

  Night { horse: glen.loch, glen, villagers, rng, dusk: glen }
}

// The first glen whose gates don't fall short.
fn glen_at_dusk(edit rng: Rng) -> Glen {
  for _ in 0..max_glens_tried {
    glen = landscape.generate(edit rng)
    if not newcomers.gates_fall_short(glen) { return glen }
  }

  panic("a new glen's gates seldom fall short")
}

pub fn Night.is_over(self) -> Bool {
  claim result == (@minute >= 150)

  @minute >= minutes_till_dawn
}

// Whether the horse has acted, and dawn has yet to come.
pub fn Night.is_under_way(self) -> Bool { @minute > 0 and not @is_over() }

// A lane that's begun before dawn may be finished after it.
pub fn Night.minutes_left(self) -> Size { max(minutes_till_dawn - @minute, 0) }

pub fn Night.minutes_till_flocks_move(self) -> Size {
  claim 1 <= result <= 5 and (@minute + result) % 5 == 0

  minutes_per_flock_move - @minute % minutes_per_flock_move
}

pub fn Night.gates_fall_short(self) -> Bool { newcomers.gates_fall_short(@glen) }

// Returns none for a villager whose ride has ended.
pub fn Night.whereabouts(self, villager: Villager) -> Junction? {
  match villager.status {
    :waiting(at) => at
    :aboard => @horse
    :gone(_) => none
  }
}

// A villager's shortest open route. Returns none if no route is open, or their ride has ended.
pub fn Night.route_of(self, villager: Villager) -> List<Leg>? {
  routes.shortest(@glen.open_legs(), try @whereabouts(villager), villager.destination.at)
}

// The villagers as they'd be after a gallop this way. Fails with whatever is in the way.
pub fn Night.forecast(self, direction: Direction) -> List<Villager> {
  claim if succeeds {
    result.size == @villagers.size and every slot, villager in @villagers {
      result[slot] == villager.after(@glen, @glen.leg_from(@horse, direction))
    }
  }

  turn = @glen.leg_from(@horse, direction)
  @villagers.map(villager => villager.after(@glen, turn))
}

// Fails with an Obstacle if the action can't be done.
pub fn Night.act(edit self, action: Action) {
  require not @is_over()
  claim terminates
  claim if fails { identical(self, old self) } else { @minute > old @minute }

  // An action is only refused for a true reason, and grazing never is.
  claim if fails Obstacle(obstacle) {
    match action {
      :gallop(direction) => @glen.is_barred(@horse, direction, obstacle)
      :kick_gate => obstacle == :no_gate and not @glen.has_gate_beside(@horse)
      :graze => false
      :bleat => not herding.has_flock_beside(@glen, @horse)
        and not herding.can_call(@glen, @horse)
        and herding.is_call_barred(@glen, @horse, obstacle)
      :chase(direction) => not herding.can_chase(@glen, @horse, direction)
    }
  }

  // Standing still takes a minute, scores nothing, and changes no rider's mind.
  claim if succeeds and action is not :gallop(_) {
    @horse == old @horse
      and @minute == old @minute + 1
      and @score == old @score
      and turned_out(old @villagers, old @villagers, @villagers)
  }

  // A gallop takes the horse along one open lane, at a minute for each furlong.
  claim if succeeds and action is :gallop(direction) {
    grid.is_step(old @horse, direction, @horse) and any length: Length {
      @minute == old @minute + length
        and (old @glen).is_passable(Leg { from: old @horse, to: @horse, length })
    }
  }

  // A turn is judged by the lanes as the player saw them, before the flocks move.
  claim if succeeds and action is :gallop(direction) {
    turned_out(old @villagers, (old self).forecast(direction), @villagers)
      and @horse == (old @glen).leg_from(old @horse, direction).to
  }

  claim if succeeds and action is :gallop(_) {
    @score - old @score
      == if @horse == old @glen.loch {
        (old @villagers).count(villager => villager.status is :aboard)
      } else {
        0
      }
  }

  // A ride that had already ended makes way for a newcomer.
  claim if succeeds {
    every slot, villager in old @villagers {
      if villager.status is :gone(_) { newcomers.is_newcomer(@villagers[slot], @glen) }
    }
  }

  // They have a fair chance by dusk's gates while the gates fall short, and otherwise by the gates
  // as the action left them.
  claim @dusk == old @dusk
  claim if succeeds {
    every slot, villager in old @villagers {
      if villager.status is :gone(_) {
        if newcomers.gates_fall_short(@glen) {
          newcomers.has_fair_chance(@villagers[slot], @dusk)
        } else {
          newcomers.has_fair_chance(@villagers[slot], @glen)
        }
      }
    }
  }

  // A kick swings one gate beside the horse. Nothing else in the glen changes, but for the flocks.
  claim @glen.loch == old @glen.loch and @glen.places == old @glen.places
  claim if succeeds and action is :kick_gate {
    is_one_gate_swung(old @glen.lanes, @glen.lanes, @horse)
  } else {
    @glen.lanes == old @glen.lanes
  }

  // The action works the sheep first. Then they move once at every fifth minute, even if that falls
  // in the middle of a gallop.
  claim if succeeds {
    if @minute / 5 == old @minute / 5 {
      @glen.flocks == (old self).herded(action)
    } else {
      @glen.have_flocks_moved((old self).herded(action))
    }
  }

  were_gone = @villagers.map(villager => villager.status is :gone(_))
  minutes = match action {
    :gallop(direction) => @gallop(direction)
    :kick_gate => {
      @glen.swing_gate(@horse)
      1
    }
    :graze => 1
    :bleat => {
      @glen.flocks = herding.after_bleat(@glen, @horse)
      1
    }
    :chase(direction) => {
      @glen.flocks = herding.after_chase(@glen, @horse, direction)
      1
    }
  }

  @pass_time(minutes)
  @replace_villagers(were_gone)
}

// Whether everyone who was waiting or riding in `before` is as `expected` in `after`.
spec fn turned_out(before: [Villager], expected: [Villager], after: [Villager]) -> Bool {
  after.size == before.size and expected.size == before.size and every slot, villager in before {
    villager.status is :gone(_) or after[slot] == expected[slot]
  }
}

// The flocks once the action has taken effect, and before any time passes.
spec fn Night.herded(self, action: Action) -> List<Flock> fails Obstacle {
  match action {
    :gallop(direction) => herding.after_gallop(@glen, @glen.leg_from(@horse, direction))
    :bleat => herding.after_bleat(@glen, @horse)
    :chase(direction) => herding.after_chase(@glen, @horse, direction)
    :kick_gate | :graze => @glen.flocks
  }
}

// Returns how far the horse went.
fn Night.gallop(edit self, direction: Direction) -> Length {
  turn = @glen.leg_from(@horse, direction)
  riders = @villagers.count(villager => villager.status is :aboard)
  @villagers = @forecast(direction)
  @glen.flocks = herding.after_gallop(@glen, turn)
  @horse = turn.to
  if @horse == @glen.loch { @score += riders }
  turn.length
}

fn Night.pass_time(edit self, minutes: Length) {
  for _ in 0..minutes {
    @minute += 1
    if @minute % minutes_per_flock_move == 0 { @glen.move_flocks(edit @rng) }
  }
}

fn Night.replace_villagers(edit self, is_replaced: [Bool]) {
  for slot in 0..@villagers.size {
    if is_replaced[slot] {
      // Gates that fall short would crowd newcomers into the few junctions left within reach.
      glen = if @gates_fall_short() { @dusk } else { @glen }
      @villagers[slot] = newcomers.make(slot, glen, @horse, @villagers, edit @rng)
    }
  }
}
