// The quantities, and the two products that the sizing rests on. All of it is exact, so rounding
// can't let a breaker or a voltage drop slip past its limit.

// Every number in the user's files has at most four decimal places.
pub type Number = Decimal(4)

// A million is far beyond any building, and keeps a product of three numbers inside an i128.
pub type Positive = Number where 0 < it <= 1_000_000, "must be above 0, and at most 1,000,000"
pub type Amount = Number where 0 <= it <= 1_000_000, "must be from 0 to 1,000,000"

// A factor's limit catches a percentage, as in 87 for 0.87.
pub type Factor = Number where 0 < it <= 2, "must be above 0, and at most 2"

// A current in steps of 10^-12 A, which holds a capacity times two factors exactly.
pub type Picoamps = i128

// A voltage in steps of 10^-15 V, which holds amps times metres times mV/A/m exactly.
pub type Femtovolts = i128

const picoamps_per_amp = 1_000_000_000_000
const femtovolts_per_volt = 1_000_000_000_000_000

pub fn picoamps(amps: Amount) -> Picoamps { i128(amps.units) * (picoamps_per_amp / 10_000) }

pub fn femtovolts(volts: Amount) -> Femtovolts {
  i128(volts.units) * (femtovolts_per_volt / 10_000)
}

pub fn percent_of(volts: Positive, percent: Positive) -> Femtovolts {
  femtovolts(volts) / (100 * 10_000) * percent.units  // The division leaves nothing over.
}

pub fn derated(capacity: Positive, heat: Factor, grouping: Factor) -> Picoamps {
  i128(capacity.units) * heat.units * grouping.units
}

pub fn voltage_drop(load: Amount, length: Amount, mv_per_amp_metre: Positive) -> Femtovolts {
  i128(load.units) * length.units * mv_per_amp_metre.units
}

pub fn number_text(number: Number) -> Text { number.text().without_trailing_zeros() }

// The text is amps to two places. It's never above the capacity, nor as much as 0.01 A below it.
pub spec fn shows_capacity(text: [u8], capacity: Int) -> Bool {
  any hundredths: i128 {
    text == fixed_point_text(hundredths, 2)
      and hundredths * 10_000_000_000 <= capacity < (hundredths + 1) * 10_000_000_000
  }
}

// The text is volts to three places. It's never below the drop, nor as much as 1 mV above it.
pub spec fn shows_drop(text: [u8], drop: Int) -> Bool {
  any millivolts: i128 {
    text == fixed_point_text(millivolts, 3)
      and (millivolts - 1) * 1_000_000_000_000 < drop <= millivolts * 1_000_000_000_000
  }
}

// Rounds down, so that a cable never looks stronger than it is.
pub fn capacity_text(capacity: Picoamps) -> Text {
  require capacity >= 0
  claim shows_capacity(result, capacity)

  fixed_point(capacity.floor_div(picoamps_per_amp / 100), places: 2)
}

// Rounds up, so that a drop never looks smaller than it is.
pub fn drop_text(drop: Femtovolts) -> Text {
  require drop >= 0
  claim shows_drop(result, drop)

  fixed_point(-(-drop).floor_div(femtovolts_per_volt / 1000), places: 3)
}

pub fn limit_text(limit: Femtovolts) -> Text {
  fixed_point(limit, places: 15).without_trailing_zeros()
}

fn fixed_point(steps: i128, places: Int) -> Text {
  require steps >= 0, places > 0
  claim result == fixed_point_text(steps, places)

  scale = 10.pow(places)
  "{steps / scale}.{Int(steps % scale).zero_pad(places)}"
}

expect derated(27, 0.87, 0.8) == picoamps(18.792)
expect voltage_drop(20, 12.5, 18) == femtovolts(4.5)
expect capacity_text(picoamps(18.799)) == "18.79" and capacity_text(picoamps(20)) == "20.00"
expect drop_text(femtovolts(4.5001)) == "4.501" and drop_text(femtovolts(4.5)) == "4.500"
expect drop_text(0) == "0.000" and drop_text(1) == "0.001"
expect drop_text(voltage_drop(1_000_000, 1_000_000, 1_000_000)) == "1000000000000000.000"
expect number_text(2.5) == "2.5" and number_text(100) == "100" and number_text(0) == "0"
expect limit_text(femtovolts(4.9799)) == "4.9799" and limit_text(femtovolts(10)) == "10"
