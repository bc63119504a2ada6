// Where the sun is, over a garden at 40 degrees north.
import ./space { Heading }

const latitude = 40.0

// The sunlight is sampled once at each of these hours, which are by the sundial.
pub const first_hour = 7
pub const last_hour = 17
pub const hour_count = last_hour - first_hour + 1

pub type Hour = Int where first_hour <= it <= last_hour

// The declination is how many degrees north of the equator the sun is.
pub table Season | month: Str  | declination: F64 {
  midsummer      | "June"      | 23.0
  late_summer    | "August"    | 14.0
  autumn         | "September" | 0.0
}

pub fn Season.sun_at(self, time: F64) -> Heading {
  past_noon = (15.0 * (time - 12.0)).to_radians()
  (tip, place) = (@declination.to_radians(), latitude.to_radians())
  east = -tip.cos() * past_noon.sin()
  north = place.cos() * tip.sin() - place.sin() * tip.cos() * past_noon.cos()
  up = place.sin() * tip.sin() + place.cos() * tip.cos() * past_noon.cos()
  Heading { bearing: east.atan2(north).to_degrees().floor_mod(360.0), rise: up.asin().to_degrees() }
}

// A low sun shines through more air. This is Meinel's rule for how bright it is, as a share of a
// sun that's straight overhead.
pub fn brightness(sun: Heading) -> F64 {
  air = 1.0 / sun.rise.to_radians().sin()
  0.7.pow(air.pow(0.678) - 1.0)
}
