// The user's limit on voltage drop. It has to have its unit, since 4 could mean volts or percent.
import ./units { Femtovolts, Number, Positive }

pub table LimitError | message: LogLine {
  malformed          | "--max-drop must be a number above 0 and its unit, as in 9.2V or 4%"
  over_100_percent   | "--max-drop can't be above 100%"
  no_voltage         | "--max-drop is a percentage, so --voltage has to say of what"
}

pub fn read(text: Str, voltage: Positive?) -> Femtovolts {
  if text.strip_suffix("V") is some(volts) { return units.femtovolts(positive(volts)) }

  percent = positive(text.strip_suffix("%") else fail LimitError.malformed)
  if percent > 100 { fail LimitError.over_100_percent }
  units.percent_of(voltage else fail LimitError.no_voltage, percent)
}

fn positive(digits: Str) -> Positive {
  number = Number.read(digits.trim()) else fail LimitError.malformed
  Positive.of(number) else fail LimitError.malformed
}

test "a limit is in volts, or in percent of the supply" {
  expect read(each("9.2V", "9.2 V"), none) == units.femtovolts(9.2)
  expect read(each("9.2V", "4%"), 230) == units.femtovolts(9.2)
  expect units.limit_text(read("0.0001%", 0.0001)) == "0.0000000001"
}

test "anything else is refused" {
  expect read(each("4", "", "V", "0V", "-1%", "4mV", "1000001V"), 230) fails :malformed
  expect read("100.01%", 230) fails :over_100_percent
  expect read("4%", none) fails :no_voltage
}
