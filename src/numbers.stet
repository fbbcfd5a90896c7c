// Reads a plan's numbers by their values, however an export has spelled them. None goes through a
// float, which could round it.
import decimal { Unbounded }
import format
import json { Json, RawJson }
import ./area { Area, in_square_metres }
import ./geometry { max_length }

// A whole number of millimetres, such as 4000, 4000.0 or 4e3.
pub data Coordinate { value: Millimetres }

pub type Millimetres = Int where -max_length <= it <= max_length

pub Coordinate is Json {
  fn put_to(self, edit out: json.Out, _: format.Levels) { out.put_int(@value) }

  fn get_from<I: format.Reader of json.In>(edit input: I, _: format.Levels) -> Coordinate? {
    raw = try input.own(json.get<RawJson>)
    value = read_millimetres(raw.text()) catch e { return input.read_or_unfit(none, e.message) }
    Coordinate { value }
  }
}

// An area that's given in square metres, rounded to the square millimetre.
pub data RecordedArea { area: Area } where area >= 0

pub RecordedArea is Json {
  fn put_to(self, edit out: json.Out, _: format.Levels) { out.put_text(in_square_metres(@area)) }

  fn get_from<I: format.Reader of json.In>(edit input: I, _: format.Levels) -> RecordedArea? {
    raw = try input.own(json.get<RawJson>)
    area = read_area(raw.text()) catch e { return input.read_or_unfit(none, e.message) }
    RecordedArea { area }
  }
}

// The reader puts the value's path before the message.
table Refusal  | message: Str {
  null         | "is null"
  not_number   | "must be a number"
  negative     | "can't be negative"
  not_whole    | "must be a whole number"
  too_far      | "must be -1000000000000 to 1000000000000"
  out_of_range | "is out of range"
}

expect Refusal.too_far.message == "must be {-max_length} to {max_length}"

fn read_millimetres(source: Str) -> Millimetres {
  if source == "null" { fail Refusal.null }
  number = Unbounded.read(source) else fail Refusal.not_whole
  (_, places) = number.size()
  if places > 0 { fail Refusal.not_whole }
  whole = number.int() else fail Refusal.out_of_range
  Millimetres.of(whole) else fail Refusal.too_far
}

// A number may be in quotes, if it has no exponent.
fn read_area(source: Str) -> Area {
  quoted = json.unquote(source)
  if quoted is some(text) and text.lower_ascii().has('e') { fail Refusal.not_number }
  number = json.Number.of(quoted else source) else fail Refusal.not_number
  written = decimal.split(number.source) else panic("a JSON number is a decimal")
  (digits, scale) = written.significant()
  if written.is_negative and not digits.is_empty() { fail Refusal.negative }
  round_half_up(digits, scale + 6) else fail Refusal.out_of_range
}

// The whole number that's nearest to `digits` times ten to the power `scale`, or none if that's too
// large for an Int.
fn round_half_up(digits: Str, scale: Int) -> Int? {
  if digits.is_empty() or digits.size + scale < 0 { return 0 }
  if scale >= 0 { return decimal.from_digits(try digits.to_int(), scale, 0) }
  point = digits.size + scale
  whole = try "0{digits[..point]}".to_int()
  if digits[point] >= '5' { whole.checked_add(1) } else { whole }
}
