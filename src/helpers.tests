// What the tests of several modules share.
import time
import ./light { Exposure, Facing, Minute, Tilt }
import ./skyline { Height, Sighting, Skyline, WholeBearing }

pub fn moment(text: Str) -> Moment { time.parse(text) else panic("that's a time") }

pub fn minute(text: Str) -> Minute { moment(text).seconds().floor_div(60) }

// On the equator at an equinox, the sun rises due east and climbs 15° an hour. At this longitude it
// does that at 06:00 UTC, so the tests can work out their answers by hand.
pub fn on_equator(tilt: Tilt, facing: Facing, points: [(WholeBearing, Height)] = []) -> Exposure {
  sightings = points.map(((bearing, height)) => Sighting { bearing, height })
  Exposure { latitude: 0.0, longitude: 1.88, tilt, facing, skyline: Skyline.new(sightings) }
}

pub fn at_equinox(clock: Str) -> Minute { minute("2027-03-20T{clock}:00Z") }
