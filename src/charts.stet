// The earning charts, which say what each airline's flights earn from a given date.
import json { Json }
import time
import ./legs { Carrier }

pub type Status = basic | silver | gold | platinum
pub type Percent = u16

// The percent of the distance that each cabin earns. Whatever is over 100 is a cabin bonus.
pub data CabinRates { economy: Percent, premium: Percent, business: Percent, first: Percent }

// The percent of the base miles that each status adds.
pub data StatusRates { silver: Percent = 0, gold: Percent = 0, platinum: Percent = 0 }

// A chart lasts until its carrier's next one starts.
pub data Chart {
  carrier: Carrier,
  since: time.Date,
  minimum: u16 = 0,
  cabins: CabinRates,
  statuses: StatusRates = StatusRates {},
}

pub Chart is Json
