// The three feeds, and what they can say.
import ./game { Event, GameTime, Shot, Substitution }

// In the order of the summary.
pub type Feed = clock | shot | sub

pub type Change<Play> = put(Event<Play>) | void(Text)
pub type Message = tick(GameTime) | shot(Change<Shot>) | sub(Change<Substitution>) | end
