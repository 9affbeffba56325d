// One event of the weekend, and who is going to it.
import ./atlas { PlaceId }
import ./guest { GuestId }
import ./listing { Listing }

pub type EventId = Int

// No guest sees a draft.
pub type Stage = draft | published

// The part of an event that its form edits.
pub data Details { real: Listing, guests: List<GuestId> = [] }

pub data Event { key id: EventId, details: Details, stage: Stage = :draft }

pub fn Details.everyone(self) -> List<GuestId> { @guests }

pub fn Details.places(self) -> List<PlaceId> { [@real.place] }

pub fn Details.remove_guest(edit self, id: GuestId) { @guests.retain(other => other != id) }
