// A flown leg that's listed too early or too late is parted from the booking that it replaced.
import ./award { Award }

// One date and route is paid both as canceled by the airline and as added.
pub spec fn pays_both_ways(earned: Award) -> Bool {
  any canceled in earned.credits {
    canceled.legs.flown.is_empty() and any booking in canceled.legs.booked {
      booking.changed_by == :airline and any added in earned.credits {
        added.legs.booked.is_empty() and any rated in added.legs.flown {
          rated.leg.date == booking.rated.leg.date
            and rated.leg.origin == booking.rated.leg.origin
            and rated.leg.destination == booking.rated.leg.destination
        }
      }
    }
  }
}
