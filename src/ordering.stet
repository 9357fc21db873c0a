// Gives the events of one feed their turns (R15).
//
// Only that feed's messages have a say. Were a turn to depend on whether its event had reached the
// book, the clock's speed could change the summary (P5).
import ./feeds { Change }
import ./game { Event, Place, Ranked }

// The last step of game order.
pub type Order = by_id | as_sent

pub type TurnKeeper {
  pub readonly order: Order,
  pub readonly turns: Map<Text, Size> = Map(),  // Of each ID that was put, and not voided since.
  next_turn: Size = 0,
}
  claim every _, turn in @turns { turn < @next_turn }

  // No two IDs share a turn.
  claim every id, turn in @turns {
    every other, other_turn in @turns { other == id or other_turn != turn }
  }

// The place has its ID's turn.
pub spec fn TurnKeeper.agrees_with(self, place: Place) -> Bool {
  if @order is :by_id { place.turn == 0 } else { @turns.get(place.id) == place.turn }
}

// R15: these are the turns after the feed has sent this change.
pub spec fn TurnKeeper.follows<Play>(self, was: TurnKeeper, change: Change<Play>) -> Bool {
  @order == was.order and every id: Text {
    match change {
      :put(event) if event.id == id and @order is :as_sent and not was.turns.has(id) => @turns.get(
        id
      ) is some(turn) and every _, earlier in was.turns { earlier < turn }
      :void(voided) if voided == id => not @turns.has(id)
      else => @turns.get(id) == was.turns.get(id)
    }
  }
}

// The change as it was sent, except that a put has its ID's turn.
pub spec fn TurnKeeper.stamped<Play>(self, change: Change<Play>) -> Change<Play> {
  :put(event) = change else return change
  turn = if @order is :as_sent and @turns.get(event.id) is some(given) { given } else { 0 }
  :put(Event { ..event, turn })
}

pub fn TurnKeeper.new(order: Order) -> TurnKeeper { TurnKeeper { order } }

// Takes each of the feed's changes as it's sent, and writes the turn into a put's event.
pub fn TurnKeeper.stamp<Play: Ranked>(edit self, take change: Change<Play>) -> Change<Play> {
  claim @follows(old self, old change)
  claim identical(result, @stamped(old change))
  claim if result is :put(event) { @agrees_with(event.place()) }

  match edit change {
    :put(event) => event.turn = @take_turn(event.id)
    :void(id) => _ = @turns.swap_remove(id)
  }

  change
}

fn TurnKeeper.take_turn(edit self, id: Text) -> Size {
  if @order is :by_id { return 0 }
  if @turns.get(id) is some(kept) { return kept }

  turn = @next_turn
  @next_turn += 1
  @turns[id] = turn
  turn
}
