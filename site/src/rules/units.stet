// The measures that a joint is described in. They're exact decimals, so a sum of thicknesses is
// never a hair over or under a limit.

pub type Mm = Decimal(1)
pub type Degrees = Decimal(1)

pub type Span = Mm where 1 <= it <= 5000, "Enter 1 to 5000 mm."
pub type Offset = Mm where -5000 <= it <= 5000, "Enter -5000 to 5000 mm."
pub type Allowance = Mm where 0 <= it <= 1000, "Enter 0 to 1000 mm."
pub type Thickness = Mm where 0.1 <= it <= 200, "Enter 0.1 to 200 mm."
pub type Angle = Degrees where -360 <= it <= 360, "Enter -360 to 360 degrees."

// Writes a measure as it would be on a drawing, so 12.0 is "12".
pub fn figure(measure: Mm) -> Text {
  text = "{measure}"
  text.strip_suffix(".0") else text
}

expect figure(120) == "120"
expect figure(-0.5) == "-0.5"
