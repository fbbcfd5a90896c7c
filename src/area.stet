// Areas are kept in square millimetres, and shown in square metres.

pub type Area = i128

// Nothing is rounded, so the figures that a reader sees add up.
pub fn in_square_metres(area: Area) -> Text {
  sign = if area < 0 { "-" } else { "" }
  var fraction = Int(area.abs() % 1_000_000).zero_pad(6)
  while fraction.size > 2 and fraction.ends_with("0") { _ = fraction.pop() }
  "{sign}{area.abs() / 1_000_000}.{fraction}"
}

expect in_square_metres(0) == "0.00"
expect in_square_metres(12_500_000) == "12.50"
expect in_square_metres(-2_500) == "-0.0025"
expect in_square_metres(1_000_001) == "1.000001"
