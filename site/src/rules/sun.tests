test "at noon the sun is due south, and higher in June than in September" {
  (june, september) = (Season.midsummer.sun_at(12.0), Season.autumn.sun_at(12.0))
  expect june.bearing.is_near(180.0, 0.001) and june.rise.is_near(73.0, 0.001)
  expect september.bearing.is_near(180.0, 0.001) and september.rise.is_near(50.0, 0.001)
}

test "at the equinox the sun rises due east at six, and sets due west" {
  (dawn, dusk) = (Season.autumn.sun_at(6.0), Season.autumn.sun_at(18.0))
  expect dawn.bearing.is_near(90.0, 0.001) and dawn.rise.abs() < 0.001
  expect dusk.bearing.is_near(270.0, 0.001)
}

test "the sun is well up at each hour that's sampled" {
  expect each(Season.all).sun_at(F64(each(first_hour..=last_hour))).rise > 10.0
}

test "a low sun is dimmer" {
  expect brightness(Heading { bearing: 0.0, rise: 90.0 }).is_near(1.0, 0.001)
  expect brightness(Heading { bearing: 0.0, rise: 30.0 }).is_near(0.807, 0.001)
}
