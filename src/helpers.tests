// What the tests of several modules share.
import time
import ./light { Exposure, Facing, Minute, Tilt }
import ./park { Location, Name, Park, Settings, Slab }
import ./skyline { Height, Sighting, Skyline, WholeBearing }
import ./walk { Walk }

pub fn moment(text: Str) -> Moment { time.parse(text) else panic("that's a time") }

pub fn minute(text: Str) -> Minute { moment(text).seconds().floor_div(60) }

// On the equator at an equinox, the sun rises due east and climbs 15° an hour. At this longitude it
// does that at 06:00 UTC, so the tests can work out their answers by hand.
pub fn on_equator(tilt: Tilt, facing: Facing, points: [(WholeBearing, Height)] = []) -> Exposure {
  sightings = points.map(((bearing, height)) => Sighting { bearing, height })
  Exposure { latitude: 0.0, longitude: 1.88, tilt, facing, skyline: Skyline.new(sightings) }
}

pub fn at_equinox(clock: Str) -> Minute { minute("2027-03-20T{clock}:00Z") }

pub fn level_slab(name: Name, trail: Name, walk: Walk) -> Slab {
  Slab { name, trail, tilt: 0, facing: 180, skyline: [], walk }
}

pub const sample_file: [u8] = embed "../sample-park.json"

pub const one_guide = Settings { guides: 1 }
pub const two_guides = Settings { guides: 2 }
pub const long_day = Settings { guides: 1, opens: 6 * 60, closes: 21 * 60 }

pub fn sample_park(settings: Settings) -> Park { Park { ..Park.from_json(sample_file), settings } }

// At the equinox, Wall has good light just after noon, Flat at dawn and dusk, and Pit never.
pub fn equator_park() -> Park {
  Park {
    location: Location { name: "Equator", latitude: 0.0, longitude: 1.88, time_zone: "UTC" },
    slabs: [
      Slab { ..level_slab("Pit", "Creek", [60]), skyline: [Sighting { bearing: 0, height: 30 }] },
      Slab { ..level_slab("Wall", "Ridge", [3600]), tilt: 90, facing: 270 },
      level_slab("Flat", "Creek", [270, 730, 45]),
    ],
  }
}
