// Temperatures, which a page converts but never scales. Nothing here knows the size of a batch.

pub table Degrees | letter: Str {
  fahrenheit      | "F"
  celsius         | "C"
}

pub data Temperature { value: u16, degrees: Degrees }

// Reads "350°F" or "180 C".
pub fn parse(text: Str) -> Temperature? {
  degrees = try Degrees.all.first_where(each => text.ends_with(each.letter))
  digits = text.trim_suffix(degrees.letter).trim().trim_suffix("°").trim()
  Temperature { value: try u16.of(try digits.to_u64()), degrees }
}

// Returns the same heat in the other kind of degrees. A setting on an oven's dial becomes a
// multiple of 5, but anything else, such as a syrup's 238°F, is kept to the degree.
fn Temperature.converted(self) -> Int {
  // The two differ by at most 2.5 of the new degrees, since 9C = 5(F - 32).
  claim if @degrees == :fahrenheit { (9 * result - 5 * (@value - 32)).abs() * 2 <= 9 * 5 }
  claim if @degrees == :celsius { (5 * (result - 32) - 9 * @value).abs() * 2 <= 5 * 5 }

  // No dial has such a setting, so it's to the nearest degree.
  claim if @value % 5 != 0 {
    match @degrees {
      :fahrenheit => (9 * result - 5 * (@value - 32)).abs() * 2 <= 9
      :celsius => (5 * (result - 32) - 9 * @value).abs() * 2 <= 5
    }
  }

  value = Int(@value)
  match @degrees {
    :fahrenheit => nearest(5 * (value - 32), 9, is_dial: value >= 250 and value % 25 == 0)
    :celsius => nearest(9 * value + 160, 5, is_dial: value >= 120 and value % 10 == 0)
  }
}

fn nearest(top: Int, bottom: Int, is_dial: Bool) -> Int {
  step = if is_dial { 5 } else { 1 }
  (2 * top + bottom * step).floor_div(2 * bottom * step) * step
}

// Her own figure is always shown, after the reader's if that's in other degrees.
pub fn Temperature.written(self, degrees: Degrees) -> Text {
  own = "{@value}°{@degrees.letter}"
  if degrees == @degrees { own } else { "{@converted()}°{degrees.letter} ({own})" }
}
