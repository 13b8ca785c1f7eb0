test "levels are read as engineers write them" {
  expect parse("-6") == :db(-6)
  expect parse("+2.5dB") == :db(2.5)
  expect parse("-0.25") == :db(-0.25)
  expect parse("-1000") == :db(-1000) and parse("+1000") == :db(1000)
  expect parse("-0") == unity
  expect parse("1e2") == :db(100)
  expect parse(each("-inf", "-INF", "-∞", "-infdB", "off")) == :off
}

test "anything else is refused, and never rounded" {
  expect parse(each("", "dB", "inf", "+inf", "nan", "--3", "+-3", "3,5", "0.125")) is none
  expect parse(each("1000.01", "-1000.01", "99999999999999999999999")) is none
}

test "a level reads back from its text" (level: Level) { expect parse("{level}") == level }

test "gains have a sign and two places" {
  expect format_gain(3) == "+3.00" and format_gain(0) == "0.00" and format_gain(-0.5) == "-0.50"
  expect format_gain(none) == "-inf"
}

test "equal signals sum to 6.02 dB more, however loud or quiet" {
  gain = each(0.0, -20.0, 50_000.0, -50_000.0)
  expect (amplitude_sum_db(gain, gain) - gain).to_fixed(4) == "6.0206"
}

test "a signal 20 dB down adds a tenth of the amplitude" {
  expect amplitude_sum_db(0.0, -20.0).to_fixed(4) == "0.8279"
  expect amplitude_sum_db(-20.0, 0.0).to_fixed(4) == "0.8279"
}
