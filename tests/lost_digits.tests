import measured { Measurement, exact, reading }

const light_speed = 299_792_458
const clock = 429_228_004_229_873  // An optical clock's frequency. Floats are 0.0625 apart there.

fn lorentz_factor(speed: Measurement) -> Measurement {
  exact(1.0).divided_by(exact(1.0).minus(speed.divided_by(light_speed).pow(2)).sqrt())
}

fn kinetic_energy(speed: Measurement) -> Measurement {
  lorentz_factor(speed).minus(1).times(light_speed).times(light_speed)
}

test "an energy that's left when large numbers cancel says that it has lost digits" {
  energy = kinetic_energy(reading("v", 10.0, 0.01))  // The right answer is 50.00 ± 0.10.
  expect "{energy}" == "59.87 ± 0.10 (digits lost to rounding)"
}

test "so does a reading that a large number swallows" {
  total = reading("offset", 0.03, 0.0001).plus(clock)
  expect "{total}" == "429228004229873.00000 ± 0.00010 (digits lost to rounding)"
}
