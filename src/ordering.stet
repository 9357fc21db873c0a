// Gives the events of one feed their turns (R15).
//
// Only that feed's messages have a say. Were a turn to depend on whether its event had reached the
// book, the clock's speed could change the summary (P5).
import ./feeds { Change }

// The last step of game order.
pub type Order = by_id | as_sent

pub type TurnKeeper {
  pub readonly order: Order,
  turns: Map<Text, Size> = Map(),  // Of each ID that was put, and not voided since.
  next_turn: Size = 0,
}

pub fn TurnKeeper.new(order: Order) -> TurnKeeper { TurnKeeper { order } }

// Takes each of the feed's changes as it's sent, and writes the turn into a put's place.
pub fn TurnKeeper.stamp<Play>(edit self, take change: Change<Play>) -> Change<Play> {
  match edit change {
    :put(event) => event.place.turn = @take_turn(event.place.id)
    :void(id) => _ = @turns.swap_remove(id)
  }

  change
}

fn TurnKeeper.take_turn(edit self, id: Text) -> Size {
  if @order is :by_id { return 0 }
  if @turns.get(id) is some(kept) { return kept }

  turn = @next_turn
  @next_turn += 1
  @turns[id] = turn
  turn
}
