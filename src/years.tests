test read_year {
  "1250"     => 1250
  "AD 43"    => 43
  " 43  ad " => 43
  "43 CE"    => 43
  "1 BC"     => -1
  "300 bce"  => -300
}

test "what isn't plainly one year is refused" {
  expect read_year(each("", "0", "0 BC", "-300", "+3", "AD", "AD 3 BC", "c. 1200", "1200-1250"))
    is none
  expect read_year(each("9223372036854775808 BC", "99999999999999999999")) is none
}

test "a printed year reads back" (year: Year) { expect read_year(year_text(year)) == year }
