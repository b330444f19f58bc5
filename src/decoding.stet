// Says why a scenario couldn't be decoded. The JSON reader's words are used, but for one mistake:
// if a number with an exponent has too many places, it calls that out of range or invalid.
import json
import ./units { fraction_places, gain_places, gain_scale }

const number_characters = ascii_set("0123456789+-.eE")

pub fn explain(error: json.Error, source: [u8]) -> Text {
  places = places_exceeded(error, source) else return "{error}"
  mended = json.Error { ..error, reason: "must have at most {places} digits after the point" }
  "{mended}"
}

// The most places that the field may have, if its number is in range and has more.
fn places_exceeded(error: json.Error, source: [u8]) -> Int? {
  if "{error.reason}" is not ("is out of range" | "isn't valid") { return none }

  // A controller's numbers are gains, and all the others with places are fractions.
  (places, most) = if error.path.starts_with("controllers") {
    (gain_places, F64(Int.max_value() / gain_scale))
  } else {
    (fraction_places, 1.0)
  }

  value = source[(try error.offset)..].trim_chars("\"")
  number = try value[..value.skip(0, number_characters)].utf8()
  is_in_range = not number.starts_with("-") and (try number.to_float()) <= most
  if is_in_range and (try places_of(number)) > F64(places) { places } else { none }
}

// How many places a number with an exponent needs. That can be more than an Int holds.
fn places_of(number: Str) -> F64? {
  lowered = number.lower_ascii()
  (mantissa, exponent) = lowered.cut('e')
  (whole, _) = mantissa.cut('.')
  last_digit = try mantissa.replace(".", "").bytes.find_last_where(digit => digit != '0')
  F64(last_digit + 1 - whole.size) - try (try exponent).to_float()
}
