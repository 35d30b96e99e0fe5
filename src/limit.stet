// The user's limit on voltage drop. It has to have its unit, since 4 could mean volts or percent.
import ./units { Femtovolts, Number, Positive }

pub table LimitError | message: LogLine {
  malformed          | "--max-drop must be a number above 0 and its unit, as in 9.2V or 4%"
  over_100_percent   | "--max-drop can't be above 100%"
  no_voltage         | "--max-drop is a percentage, so --voltage has to say of what"
}

// The number that stands before a unit, in ten-thousandths, if it's one that a limit may have.
spec fn number_before(text: Str, unit: Str) -> Int? {
  number = try Number.read((try text.strip_suffix(unit)).trim())
  if 0 < number.units <= 10_000_000_000 { number.units } else { none }
}

// A volt is 10^15 femtovolts.
pub fn read(text: Str, voltage: Positive?) -> Femtovolts {
  spec volts_given = number_before(text, "V")
  spec percent_given = number_before(text, "%")
  claim succeeds
    == (volts_given is not none
      or (percent_given is some(percent) and percent <= 100 * 10_000 and voltage is not none))
  claim if succeeds and volts_given is some(volts) {
    result * 10_000 == volts * 1_000_000_000_000_000
  }

  claim if succeeds and percent_given is some(percent) {
    voltage is some(supply)
      and result * 100 * 10_000 * 10_000 == percent * supply.units * 1_000_000_000_000_000
  }

  // A percentage never allows more drop than the supply has to give.
  claim if succeeds and percent_given is not none and voltage is some(supply) {
    0 < result <= supply.units * 100_000_000_000
  }

  if text.strip_suffix("V") is some(volts) { return units.femtovolts(positive(volts)) }

  percent = positive(text.strip_suffix("%") else fail LimitError.malformed)
  if percent > 100 { fail LimitError.over_100_percent }
  units.percent_of(voltage else fail LimitError.no_voltage, percent)
}

fn positive(digits: Str) -> Positive {
  number = Number.read(digits.trim()) else fail LimitError.malformed
  Positive.of(number) else fail LimitError.malformed
}

test "a limit is in volts, or in percent of the supply" {
  expect read(each("9.2V", "9.2 V"), none) == units.femtovolts(9.2)
  expect read(each("9.2V", "4%"), 230) == units.femtovolts(9.2)
  expect units.limit_text(read("0.0001%", 0.0001)) == "0.0000000001"
}

test "anything else is refused" {
  expect read(each("4", "", "V", "0V", "-1%", "4mV", "1000001V"), 230) fails :malformed
  expect read("100.01%", 230) fails :over_100_percent
  expect read("4%", none) fails :no_voltage
}
