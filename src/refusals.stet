// The reasons that a file of charts or trips is refused, each with its message.
//
// These modules do the refusing:
// - checks.stet looks at the charts and at each trip by itself.
// - overlaps.stet and out_of_order.stet look at the awards.
// - already_paid.stet and takebacks.stet look at the ledger, in a settlement.
// - settlement.stet looks at the trips that wait.
import ./charts { Chart }
import ./legs { Leg, Segment }
import ./trips { Name, TripId }

pub data RepeatedChart { chart: Chart }

RepeatedChart is Shown {
  fn text(self) -> Text { "{@chart.carrier} has two charts since {@chart.since}" }
}

pub table Fault   | message: Str {
  goes_nowhere    | "lands where it took off"
  after_later_leg | "is listed after a later leg"
  repeated        | "is listed twice"
  codeshare       | "repeats an earlier leg under another flight number"
  other_trip      | "also earns miles in another of this member's trips"
  unexplained     | "wasn't flown as booked, so it needs changed_by"
  swapped         | "is in a different order in the booked and the flown legs"
  out_of_order    | "seems out of order, since its date and route would also be paid as canceled"
  uncharted       | "has miles in the ledger, but no chart"
}

pub data BadLeg { trip: Text, leg: Leg, fault: Fault }

BadLeg is Shown {
  fn text(self) -> Text { "{@trip}: {@leg} {@fault.message}" }
}

// The file has two trips with this member and name.
pub data RepeatedName { trip: TripId }

RepeatedName is Shown {
  fn text(self) -> Text {
    "{@trip.name}: member {@trip.member} has two trips with this name"
  }
}

// The file has one trip with this name, but the ledger seems to mean another by it.
pub data ReusedName { trip: Name }

ReusedName is Shown {
  fn text(self) -> Text {
    "{@trip}: the ledger pays a trip of this name for other dates. "
      + "Rename this one, or to move that one, list it with no legs for one run"
  }
}

pub data AlreadyPaid { trip: Name, leg: Leg, paid_in: Name, paid_as: Segment }

AlreadyPaid is Shown {
  fn text(self) -> Text {
    "{@trip}: {@leg} is already paid, as {@paid_as}, in the trip {@paid_in}"
  }
}

pub data PaidInWaitingTrip { paid: AlreadyPaid }

PaidInWaitingTrip is Shown {
  fn text(self) -> Text { "{@paid}, which waits for a later --through" }
}
