// The events of one feed that wait for the clock (R5 to R7).
import ./game { Event, GameTime, Place }

pub const before_game = -1
pub const after_game = game.max_time + 1

// How far the clock has come (R3).
pub type Watermark = Int where before_game <= it <= after_game
pub type Capacity = Int where 1 <= it <= 10_000

pub fn is_due(place: Place, watermark: Watermark) -> Bool { place.time <= watermark }

// Returns the events that are released, and then those that are kept.
pub fn release<Play: Copy + Equal>(
  take waiting: List<Event<Play>>,
  watermark: Watermark,
) -> (List<Event<Play>>, List<Event<Play>>) {
  // P1
  claim result.0 == (old waiting).filter(event => event.place.time <= watermark)
  claim result.1 == (old waiting).filter(event => event.place.time > watermark)

  // No event is lost or doubled.
  claim is_permutation(result.0 + result.1, old waiting)

  // A tick mostly releases a few events of many, so the rest stay where they are.
  released = waiting.filter(event => is_due(event.place, watermark))
  if not released.is_empty() { waiting.retain(event => not is_due(event.place, watermark)) }
  (released, waiting)
}

pub type Buffer<Play> {
  capacity: Capacity,
  pub readonly events: List<Event<Play>>,  // Ordered by place.
  times: Map<Text, GameTime>,              // Each waiting ID's time, by which its event is found.
} where events.size <= capacity

pub fn Buffer.new<Play>(capacity: Capacity) -> Buffer<Play> {
  Buffer { capacity, events: [], times: Map() }
}

pub fn Buffer.has_room<Play>(self) -> Bool { @events.size < @capacity }

fn Buffer.position<Play>(self, place: Place) -> Size {
  @events.partition_point(event => event.place < place)
}

pub fn Buffer.hold<Play>(edit self, take event: Event<Play>) {
  require @has_room() and not @times.has(event.place.id)

  @times[event.place.id] = event.place.time
  @events.insert(@position(event.place), event)
}

// Does nothing if no event with this ID is waiting.
pub fn Buffer.discard<Play>(edit self, id: Str) {
  time = @times.swap_remove(id) else return
  _ = @events.remove(@position(Place { time, id }))
}

pub fn Buffer.take_due<Play: Copy + Equal>(edit self, watermark: Watermark) -> List<Event<Play>> {
  (released, kept) = release(replace(edit @events, []), watermark)
  @events = kept
  for event in released { _ = @times.swap_remove(event.place.id) }
  released
}
