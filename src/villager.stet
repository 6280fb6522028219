// A villager, and what a turn does to one who is riding.
import ./glen { Glen, Place }
import ./grid { Junction }
import ./routes { Leg }

pub type Status = waiting(Junction) | aboard | gone(Parting)

// How a ride ended.
pub type Parting = delivered | hopped_off | ducked

pub data Villager {
  name: Text,
  destination: Place,
  limit: Size,
  suspicion: Size = 0,
  status: Status,
}

pub fn Villager.initial(self) -> Text { @name.first_bytes(1) }

// This villager as they'd be once the horse had taken `turn`. Both the game and the forecast on the
// screen come from here.
pub fn Villager.after(self, glen: Glen, turn: Leg) -> Villager {
  proved require glen.is_passable(turn)
  claim result.name == @name and result.destination == @destination and result.limit == @limit
  claim result.suspicion >= @suspicion
  claim result.suspicion - @suspicion
    == if @status is :aboard and turn.to != glen.loch {
      routes.extra_distance(glen.open_legs(), turn, @destination.at)
    } else {
      0
    }

  claim if @status is :aboard {
    match result.status {
      :gone(:ducked) => turn.to == glen.loch
      _ if turn.to == glen.loch => false
      :gone(:delivered) => turn.to == @destination.at
      :gone(:hopped_off) => result.suspicion > @limit and turn.to != @destination.at
      :aboard => result.suspicion <= @limit and turn.to != @destination.at
      :waiting(_) => false
    }
  }

  // One who is waiting mounts when the horse comes to them, and does nothing else.
  claim if @status is :waiting(at) {
    if at == turn.to { result.status is :aboard } else { result.status == @status }
  }

  claim if @status is :gone(_) { result.status == @status }

  if @status == :waiting(turn.to) { return Villager { ..self, status: :aboard } }
  if @status is not :aboard { return self }

  // The lane into the loch gives no chance to leave, so what they think of it doesn't matter.
  if turn.to == glen.loch { return Villager { ..self, status: :gone(:ducked) } }

  suspicion = @suspicion + routes.extra_distance(glen.open_legs(), turn, @destination.at)
  Villager {
    ..self,
    suspicion,
    status: at_junction(turn.to == @destination.at, suspicion > @limit),
  }
}

table at_junction(has_arrived: Bool, is_past_limit: Bool) -> Status {
  true  | _     => :gone(:delivered)
  false | true  => :gone(:hopped_off)
  false | false => :aboard
}
