// The window of time that's booked for one stage's switch, and who has accepted it.
import json { Json }

pub const longest_window = 12h

// It includes `opens`, but not `closes`.
pub data Window { opens: Moment, closes: Moment }

// Those whose acceptance counts, in the order that they're shown.
pub type Participant = customer | new_carrier | old_carrier
pub Participant is Json

pub data Proposal { stage: Int, opens: Moment, closes: Moment }
pub Proposal is Json

// Each proposal has a new `id`, so that an acceptance that comes late can't count for the next.
pub data Booking { id: Int, window: Window, accepted_at: Map<Participant, Moment> = Map() }
