// A member's trip: what was booked, who changed it, and what was flown.
import format { Flat }
import json { Json }
import ./charts { Status }
import ./legs { Date, Flight, Leg, is_code }

// Only one spelling is allowed, so that one member can't be taken for two.
pub type Member = Text where not it.is_empty() and is_code(it), "must be capitals and digits"

pub type Name = Text
  where not it.chars.any(c => c.is_unsafe_to_print()), "must be one line of plain text"

pub type Party = airline | passenger

pub data Booking { leg: Flat<Leg>, changed_by: Party? }

pub data Trip {
  name: Name,
  member: Member,
  status: Status,
  booked: List<Booking>,
  flown: List<Leg>,
}

pub Trip is Json

// This is how the ledger knows a trip.
pub data TripId { member: Member, name: Name }

pub fn Trip.id(self) -> TripId { TripId { member: @member, name: @name } }

pub fn Trip.booked_legs(self) -> List<Leg> { @booked.map(booking => booking.leg.value) }

// All of a trip's legs, in either order. A refusal names the first one that's at fault, so changing
// from one order to the other can change its message.
pub fn Trip.booked_then_flown(self) -> List<Leg> { @booked_legs() + @flown }
pub fn Trip.flown_then_booked(self) -> List<Leg> { @flown + @booked_legs() }

// A trip that ends after `through` is left for a later settlement. Its last leg needn't be its
// latest, because of the date line.
pub fn Trip.waits(self, through: Date?) -> Bool {
  claim result
    == (through is some(date)
      and any leg in @booked.map(booking => booking.leg.value) + @flown { leg.date > date })

  last_day = through else return false
  @booked.any(booking => booking.leg.value.date > last_day)
    or @flown.any(leg => leg.date > last_day)
}

// Says where each flight is among the flown legs.
pub fn Trip.flown_positions(self) -> Map<Flight, Size> {
  claim every flight, at in result { at < @flown.size and @flown[at].flight() == flight }
  claim every leg in @flown { result.has(leg.flight()) }

  var positions = Map<Flight, Size>()
  for at, leg in @flown { positions[leg.flight()] = at }
  positions
}
