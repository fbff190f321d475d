// What every station knows before an hour's draft: who is listening, and when the swells will come.
import random { Rng }
import ./cards { Style, max_stations }
import ./dial { Listener, Patience }

const audience_size = 12  // It divides evenly among two, three or four stations.
const swell_minutes = 2

// A station's signal fades from `start` until just before `end`.
pub data Swell { station: Int, start: Int, end: Int }

pub data Household { listener: Listener, first_station: Size }

pub data Forecast { stations: Size, audience: List<Household>, swells: List<Swell> }
  where audience.all(home => home.first_station < stations)

table Resident | first_love: Style | second_love: Style | patience: Patience {
  alf          | :beat             | :soul              | 2
  beryl        | :beat             | :soul              | 3
  cyril        | :beat             | :soul              | 4
  doris        | :beat             | :soul              | 1
  edna         | :beat             | :folk              | 3
  fred         | :beat             | :folk              | 2
  gladys       | :beat             | :folk              | 5
  horace       | :beat             | :folk              | 3
  ivy          | :beat             | :chatter           | 4
  jack         | :beat             | :chatter           | 2
  kitty        | :beat             | :chatter           | 3
  len          | :beat             | :chatter           | 2
  mabel        | :soul             | :folk              | 4
  norman       | :soul             | :folk              | 2
  olive        | :soul             | :folk              | 3
  percy        | :soul             | :folk              | 1
  queenie      | :soul             | :chatter           | 5
  reg          | :soul             | :chatter           | 2
  sid          | :soul             | :chatter           | 3
  thelma       | :soul             | :chatter           | 4
  una          | :folk             | :chatter           | 2
  vic          | :folk             | :chatter           | 4
  wilf         | :folk             | :chatter           | 3
  yvonne       | :folk             | :chatter           | 4
}

// Every station starts with as many listeners as the others, and has one swell in each half hour.
pub fn draw(edit rng: Rng, stations: Size) -> Forecast {
  require 1 <= stations <= max_stations
  claim result.stations == stations

  var audience = List<Household>(), swells = List<Swell>()
  for at, resident in rng.sample(Resident.all, audience_size) {
    first_station = at * stations / audience_size
    audience.push(Household { listener: resident.listener(), first_station })
  }

  for station in 0..stations {
    for start in [rng.between(5, 25), rng.between(32, 52)] {
      swells.push(Swell { station, start, end: start + swell_minutes })
    }
  }

  Forecast { stations, audience, swells }
}

fn Resident.listener(self) -> Listener {
  name = "{@name[..1].upper_ascii()}{@name[1..]}"
  Listener { name, likes: [@first_love, @second_love], patience: @patience }
}

pub fn Forecast.is_faded(self, station: Int, minute: Int) -> Bool {
  claim result == @has_swell(station, minute)

  @swells.any(swell => swell.station == station and swell.start <= minute < swell.end)
}

pub spec fn Forecast.has_swell(self, station: Int, minute: Int) -> Bool {
  any swell in @swells {
    swell.station == station and minute >= swell.start and minute < swell.end
  }
}

pub fn Forecast.fans_of(self, style: Style) -> Int {
  @audience.count(home => home.listener.likes.has(style))
}

// How many listeners would sit through this many dull minutes.
pub fn Forecast.patient_for(self, minutes: Int) -> Int {
  @audience.count(home => home.listener.patience >= minutes)
}

test "every station gets an equal share of the listeners and of the bad weather" (seed: Int) {
  stations = each(2..=max_stations)
  var rng = random.new(seed)
  forecast = draw(edit rng, stations)
  expect Set.of(forecast.audience.map(home => home.listener.name)).size == 12
  for station in 0..stations {
    expect forecast.audience.count(home => home.first_station == station) == 12 / stations
    expect List.filled_by(60, minute => forecast.is_faded(station, minute)).count(it => it) == 4
  }
}
