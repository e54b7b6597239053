// The older calculation, legacy/mileage.py. legacy.py, beside this file, answers the port with it.
import ./charts { Chart, Status }
import ./legs { Airport, Leg }

// No two airports are further apart than half the way round the Earth.
pub type Distance = Int where 0 <= it <= 12_500

pub port Legacy {
  // Returns none for an airport that the module doesn't know.
  city(airport: Airport) readonly -> Text?

  // These two take only airports that have a city.
  distance(origin: Airport, destination: Airport) readonly -> Distance
  award(flown: [Leg], status: Status, charts: [Chart]) readonly -> Size
}
