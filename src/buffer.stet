// The events of one feed that wait for the clock (R5 to R7).
import ./game { Event, GameTime, Ranked, Slot, is_in_order }

pub const before_game = -1
pub const after_game = game.max_time + 1

// How far the clock has come (R3).
pub type Watermark = Int where before_game <= it <= after_game
pub type Capacity = Int where 1 <= it <= 10_000

pub fn is_due(time: GameTime, watermark: Watermark) -> Bool { time <= watermark }

// Returns the events that are released, and then those that are kept.
pub fn release<Play: Copy + Equal>(
  take waiting: List<Event<Play>>,
  watermark: Watermark,
) -> (List<Event<Play>>, List<Event<Play>>) {
  // P1
  claim result.0 == (old waiting).filter(event => event.time <= watermark)
  claim result.1 == (old waiting).filter(event => event.time > watermark)

  // No event is lost or doubled.
  claim is_permutation(result.0 + result.1, old waiting)

  // A tick mostly releases a few events of many, so the rest stay where they are.
  released = waiting.filter(event => is_due(event.time, watermark))
  if not released.is_empty() { waiting.retain(event => not is_due(event.time, watermark)) }
  (released, waiting)
}

pub type Buffer<Play: Ranked> {
  pub readonly capacity: Capacity,
  pub readonly events: List<Event<Play>>,
  slots: Map<Text, Slot>,  // By ID, to find a waiting event.
}
  claim @events.size <= @capacity  // P5
  claim is_in_order(@events)

  // `events` and `slots` agree, so an ID waits at most once, and can always be found.
  claim every event in @events { @slots.get(event.id) == event.slot() }
  claim every id, slot in @slots {
    any event in @events { event.slot() == slot and event.id == id }
  }

pub fn Buffer.new<Play>(capacity: Capacity) -> Buffer<Play> {
  claim result.capacity == capacity and result.events.is_empty()

  Buffer { capacity, events: [], slots: Map() }
}

pub fn Buffer.has_room<Play>(self) -> Bool { @events.size < @capacity }

fn position<Play: Ranked>(events: [Event<Play>], slot: Slot, id: Str) -> Size {
  proved require is_in_order(events)
  claim result <= events.size
  claim every i, event in events { (i < result) == (event.place() < slot.with_id(copy id)) }

  events.partition_point(event => (event.slot(), event.id[..]) < (slot, id))
}

pub fn Buffer.hold<Play: Equal>(edit self, take event: Event<Play>) {
  proved require @has_room()
  proved require every other in @events { other.id != event.id }
  claim @capacity == old @capacity and @events.size == (old @events).size + 1
  claim every other: Event<Play> {
    @events.has(other) == ((old @events).has(other) or other == old event)
  }

  @slots[event.id] = event.slot()
  @events.insert(position(@events, event.slot(), event.id), event)
}

// Does nothing if no event with this ID is waiting.
pub fn Buffer.discard<Play: Equal>(edit self, id: Str) {
  claim @capacity == old @capacity and @events.size <= (old @events).size
  claim every event: Event<Play> {
    @events.has(event) == ((old @events).has(event) and event.id != id)
  }

  slot = @slots.swap_remove(id) else return
  _ = @events.remove(position(@events, slot, id))
}

pub fn Buffer.take_due<Play: Copy + Equal>(edit self, watermark: Watermark) -> List<Event<Play>> {
  claim @capacity == old @capacity
  claim result == (old @events).filter(event => event.time <= watermark)
  claim @events == (old @events).filter(event => event.time > watermark)

  // The events are in order, so a tick that releases none needn't look past the first.
  if @events.first() is some(first) and not is_due(first.time, watermark) { return [] }

  (released, kept) = release(replace(edit @events, []), watermark)
  @events = kept
  for event in released { _ = @slots.swap_remove(event.id) }
  released
}
