// The measures that a joint is described in. They're exact decimals, so a sum of thicknesses is
// never a hair over or under a limit.

pub type Mm = Decimal(1)
pub type Degrees = Decimal(1)

pub type Span = Mm where 1 <= it <= 5000
pub type Offset = Mm where -5000 <= it <= 5000
pub type Allowance = Mm where 0 <= it <= 1000
pub type Thickness = Mm where 0.1 <= it <= 200
pub type Angle = Degrees where -360 <= it <= 360

// Writes a measure as it would be on a drawing, so 12.0 is "12".
pub fn figure(measure: Mm) -> Text {
  text = "{measure}"
  text.strip_suffix(".0") else text
}

expect figure(120) == "120"
expect figure(-0.5) == "-0.5"

// What a field accepts for each of the types above.
pub table Range | least: Mm | most: Mm | unit: Str {
  span          | 1         | 5000     | "mm"
  offset        | -5000     | 5000     | "mm"
  allowance     | 0         | 1000     | "mm"
  thickness     | 0.1       | 200      | "mm"
  angle         | -360      | 360      | "°"
}

pub fn Range.read(self, typed: Str) -> Mm? {
  claim if result is some(measure) {
    match self {
      :span => Span.of(measure) is not none
      :offset => Offset.of(measure) is not none
      :allowance => Allowance.of(measure) is not none
      :thickness => Thickness.of(measure) is not none
      :angle => Angle.of(Degrees.units(measure.units)) is not none
    }
  }

  measure = try Mm.read(typed.trim())
  if @least <= measure <= @most { measure } else { none }
}

test "a measure is read exactly, or not at all" {
  expect [" 12 ", "0.1", "200"].map(typed => Range.thickness.read(typed))
    == [some(12), some(0.1), some(200)]
  for typed in ["", "0", "200.1", "1.25", "1,000", "ten"] {
    expect Range.thickness.read(typed) is none
  }
}
