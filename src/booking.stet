// The window of time that's booked for one stage's switch, and who has accepted it.
import json { Json }

pub const longest_window = 12h
const old_carrier_notice = 48h

// It includes `opens`, but not `closes`.
pub data Window { opens: Moment, closes: Moment }

pub fn Window.includes(self, time: Moment) -> Bool { @opens <= time < @closes }

pub fn Window.overlaps(self, other: Window) -> Bool {
  @opens < other.closes and other.opens < @closes
}

// Those whose acceptance counts, in the order that they're shown. `access.Role` says who they are.
pub type Participant = customer | new_carrier | old_carrier
pub Participant is Json

pub data Proposal { stage: Int, opens: Moment, closes: Moment }
pub Proposal is Json

// Each proposal has a new `id`, so that an acceptance that comes late can't count for the next.
pub data Booking { id: Int, window: Window, accepted_at: Map<Participant, Moment> = Map() }

// The old carrier isn't needed once it has had its notice, so it can't block a window by silence.
pub fn Booking.is_agreed(self) -> Bool {
  by_customer = @accepted_at.get(:customer) else return false
  by_new_carrier = @accepted_at.get(:new_carrier) else return false
  @accepted_at.has(:old_carrier)
    or @window.opens - max(by_customer, by_new_carrier) >= old_carrier_notice
}
