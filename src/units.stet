// Reads and writes lengths and areas as people do.
import ./geometry { Area, Length, foot, inch, meter, millimeter }

// A bare number counts `large` units for a distance, and `small` ones for a thickness or a door.
pub table Units | large: Int | large_name: Str | small: Int | small_name: Str {
  imperial      | foot       | "ft"            | inch       | "in"
  metric        | meter      | "m"             | millimeter | "mm"
}

// "m" comes after the suffixes that end with it.
const suffixes: List<(Text, Int)> = [
  ("mm", millimeter),
  ("cm", 10 * millimeter),
  ("m", meter),
  ("in", inch),
  (`"`, inch),
]

// Reads a length such as 12'6, 4 1/2", 3.6m or 90cm, to the nearest quarter of a micrometer.
pub fn parse_length(text: Str, bare_unit: Int) -> Length? {
  length = try parse_unrounded(normalized(text), bare_unit)
  Length.of(try length.round().to_int())
}

// The unit of a length such as 90cm or 4ft. A bare number has none, and nor do feet and inches.
pub fn unit_of(text: Str) -> Int? {
  plain = normalized(text)
  if plain.cut('\'') is (_, some(inches)) {
    return if inches.is_empty() { foot } else { none }
  }

  for (suffix, unit) in suffixes {
    if plain.ends_with(suffix) { return unit }
  }

  none
}

fn normalized(text: Str) -> Text { text.lower_ascii().replace("ft", "'").trim() }

fn parse_unrounded(text: Str, bare_unit: Int) -> F64? {
  if text.cut('\'') is (feet, some(rest)) {
    inches = if rest.is_empty() {
      0.0
    } else {
      try parse_number(rest.trim().trim_prefix("-").trim_suffix(`"`).trim_suffix("in"))
    }

    return (try parse_number(feet)) * F64(foot) + inches * F64(inch)
  }

  for (suffix, unit) in suffixes {
    if text.strip_suffix(suffix) is some(number) { return (try parse_number(number)) * F64(unit) }
  }

  (try parse_number(text)) * F64(bare_unit)
}

// Reads 4, 4.5, 1/2 or 4 1/2.
fn parse_number(text: Str) -> F64? {
  match text.words().list() {
    [only] => parse_decimal(only) else parse_fraction(only)
    [whole, fraction] => (try parse_decimal(whole)) + (try parse_fraction(fraction))
    else => none
  }
}

fn parse_decimal(text: Str) -> F64? {
  if text.bytes.all(byte => byte.is_digit() or byte == '.') { text.to_float() } else { none }
}

fn parse_fraction(text: Str) -> F64? {
  (top, bottom) = text.cut('/')
  divisor = try parse_decimal(try bottom)
  if divisor > 0.0 { (try parse_decimal(top)) / divisor } else { none }
}

// Writes a length to the nearest eighth of an inch, or millimeter.
pub fn Units.length_text(self, length: Int) -> Text {
  require length >= 0

  match self {
    :imperial => {
      eighths = rounded(length, inch / 8)
      inches = inches_text(eighths % 96)
      if eighths < 96 { inches } else { "{eighths / 96}'{inches}" }
    }
    :metric => {
      millimeters = rounded(length, millimeter)
      "{millimeters / 1000}.{(millimeters % 1000).zero_pad(3).trim_suffix("0")} m"
    }
  }
}

// Like `length_text`, but the distance may be negative. One that rounds to nothing has no sign.
pub fn Units.signed_text(self, distance: Int) -> Text {
  text = @length_text(distance.abs())
  if distance < 0 and text != @length_text(0) { "-{text}" } else { text }
}

// Like `length_text`, but in inches or millimeters, as doors and lumber are sold.
pub fn Units.size_text(self, length: Length) -> Text {
  match self {
    :imperial => inches_text(rounded(length, inch / 8))
    :metric => "{rounded(length, millimeter)} mm"
  }
}

// A hundredth of a square foot or square meter, which is what areas are shown in.
pub fn Units.area_step(self) -> Int { @large * @large / 100 }

pub fn Units.area_name(self) -> Text { "{@large_name}²" }

pub fn Units.area_text(self, area: Area) -> Text {
  step = @area_step()
  hundredths_text((area + step / 2) / step)
}

pub fn hundredths_text(count: Area) -> Text { "{count / 100}.{Int(count % 100).zero_pad(2)}" }

fn inches_text(eighths: Int) -> Text {
  part = eighths % 8
  if part == 0 { return "{eighths / 8}\"" }
  "{eighths / 8} {part / part.gcd(8)}/{8 / part.gcd(8)}\""
}

fn rounded(amount: Int, step: Int) -> Int { (amount + step / 2) / step }
