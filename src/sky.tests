test "a right ascension is degrees, or hours with minutes and seconds" {
  expect parse_ra("150.1192") == 150.1192
  expect parse_ra("10:00:28.8") == 150.12 and parse_ra("10 00 28.8") == 150.12
  expect parse_ra("359.99999999") == 0
  expect parse_ra(each("", "-1", "361", "nan", "inf", "25:00:00", "10:60:00", "10:00", "-1:0:0"))
    is none
}

test "a declination just south of the equator keeps its sign" {
  expect parse_dec("-00:30:00") == -0.5 and parse_dec("+02:12:36") == 2.21
  expect parse_dec("-90") == -90
  expect parse_dec(each("", "90.1", "nan", "1e300", "--1:00:00", "1:-2:00", "1:00:60")) is none
}

test "a position is shown as astronomers write it, and rounding carries" {
  expect Position { ra: 150.1192, dec: 2.2058 }.sexagesimal() == "10:00:28.61 +02:12:20.9"
  expect Position { ra: 359.9999999, dec: -0.9999999 }.sexagesimal() == "00:00:00.00 -01:00:00.0"
}
