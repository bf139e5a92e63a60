// Calendar years, as a registrar writes them.

// Years BC are negative, so that a later year is always the greater.
pub type Year = Int where it != 0 and it != Int.min_value()

fn count_of_years(digits: Str) -> Year? {
  count = try digits.parse_digits(10)
  Year.of(try Int.of(count))
}

// A minus sign isn't accepted, since -300 is 300 BC to some people and 301 BC to others.
pub fn read_year(text: Str) -> Year? {
  upper = text.upper_ascii()
  match upper.words().list() {
    [digits] | ["AD", digits] | [digits, "AD" | "CE"] => count_of_years(digits)
    [digits, "BC" | "BCE"] => -(try count_of_years(digits))
    else => none
  }
}

pub fn year_text(year: Year) -> Text {
  if year > 0 { "AD {year}" } else { "{-year} BC" }
}
