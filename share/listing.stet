// What, where and when, as it's printed on an itinerary.
import ./atlas { PlaceId }
import ./hours { Hours }
import ./plan { Name }

pub type Note = Text where it.char_count() <= 1000, "Keep the details to 1,000 characters."

pub type Things = List<Text>
  where it.size <= 20 and it.all(thing => not thing.is_blank() and thing.char_count() <= 60),
    "List up to 20 things, of up to 60 characters each."

pub data Listing { title: Name, place: PlaceId, when: Hours, note: Note = "", bring: Things = [] }

// Whether going from one to the other is no change. Seconds don't count, so this isn't `==`.
pub fn Listing.reads_as(self, other: Listing) -> Bool {
  claim result
    == (identical(self, Listing { ..other, when: @when })
      and @when.start() == other.when.start()
      and @when.end() == other.when.end())

  (@title, @place, @note, @bring) == (other.title, other.place, other.note, other.bring)
    and @when.span() == other.when.span()
}
