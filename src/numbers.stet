// Reads a plan's numbers by their values, however an export has spelled them. None goes through a
// float, which could round it.
import decimal { Unbounded }
import format
import json { Json, RawJson }
import ./geometry { max_length }

// A whole number of millimetres, such as 4000, 4000.0 or 4e3.
pub data Coordinate { value: Millimetres }

pub type Millimetres = Int where -max_length <= it <= max_length

pub Coordinate is Json {
  fn put_to(self, edit out: json.Out, _: format.Levels) { out.put_int(@value) }

  fn get_from<I: format.Reader of json.In>(edit input: I, _: format.Levels) -> Coordinate? {
    raw = try input.own(json.get<RawJson>)
    value = read_millimetres(raw.text()) catch e { return input.read_or_unfit(none, e.message) }
    Coordinate { value }
  }
}

// The reader puts the value's path before the message.
table Refusal  | message: Str {
  null         | "is null"
  not_whole    | "must be a whole number"
  too_far      | "must be -1000000000000 to 1000000000000"
  out_of_range | "is out of range"
}

expect Refusal.too_far.message == "must be {-max_length} to {max_length}"

fn read_millimetres(source: Str) -> Millimetres {
  if source == "null" { fail Refusal.null }
  number = Unbounded.read(source) else fail Refusal.not_whole
  (_, places) = number.size()
  if places > 0 { fail Refusal.not_whole }
  whole = number.int() else fail Refusal.out_of_range
  Millimetres.of(whole) else fail Refusal.too_far
}
