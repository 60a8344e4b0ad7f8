// What's typed on the number pad, and how it's read. A form has one number or two.
import ./pieces { ChalkNumber, Clearance, Color, Diameter, Gap, Millimeters, Piece }

pub type Field = first | second
pub type Key = digit(Int) | point | backspace | clear

pub data Typed { first: Text = "", second: Text = "" }

pub data Mistake { field: Field, message: Text }

spec fn Typed.text(self, field: Field) -> Str {
  if field == :first { @first } else { @second }
}

pub fn Typed.press(edit self, field: Field, key: Key) {
  // No figure that he keys is dropped, however many came before it.
  claim if key is :digit(digit) { @text(field) == "{(old self).text(field)}{digit}" }

  edit text = if field == :first { @first } else { @second }
  match key {
    :digit(digit) => text.add("{digit}")
    // A glove may land twice on the point. Any other second point is kept, for reading to refuse.
    :point => if not text.ends_with(".") {
      text.add(if text.is_empty() { "0." } else { "." })
    }
    :backspace => text = text.first_bytes(max(text.size - 1, 0))
    :clear => text.clear()
  }
}

// A field that's left blank keeps the value that it shows.
pub fn Typed.or_else(self, shown: Typed) -> Typed {
  Typed {
    first: if @first.is_blank() { shown.first } else { @first },
    second: if @second.is_blank() { shown.second } else { @second },
  }
}

pub fn read_piece(typed: Typed, color: Color) -> Piece {
  Piece { number: read_number(typed.first), color, size: read_size(typed.second, :second) }
}

pub fn read_number(text: Str) -> ChalkNumber {
  if text.trim().parse_digits(10) is some(digits) and ChalkNumber.of(digits) is some(number) {
    return number
  }

  fail Mistake { field: :first, message: "Enter the chalked number, up to 9999." }
}

pub fn read_size(text: Str, field: Field) -> Diameter {
  size = read_millimeters(text, field)
  if size <= 0.0 {
    fail Mistake { field, message: "The size has to be more than 0." }
  }

  Diameter.of(size) else fail Mistake { field, message: "That's too big. Did you miss the point?" }
}

pub fn read_clearance(typed: Typed) -> Clearance {
  (tightest, loosest) = (read_gap(typed.first, :first), read_gap(typed.second, :second))
  if loosest < tightest {
    fail Mistake { field: :second, message: "The loosest can't be under the tightest." }
  }

  Clearance { tightest, loosest }
}

pub fn read_gap(text: Str, field: Field) -> Gap {
  Gap.of(read_millimeters(text, field))
    else fail Mistake { field, message: "A gap can be from 0 to 99.9 mm." }
}

fn read_millimeters(text: Str, field: Field) -> Millimeters {
  spelled = text.trim().replace(",", ".")
  if is_plain(spelled) and Millimeters.read(spelled.strip_suffix(".") else spelled) is some(size) {
    return size
  }

  fail Mistake { field, message: "Enter millimeters, to the nearest tenth." }
}

// Three digits after a point may be thousands, as in 1.200.
fn is_plain(number: Str) -> Bool {
  (whole, after_point) = number.cut('.')
  fraction = after_point else ""
  fraction.size < 3 and "{whole}{fraction}".bytes.all(byte => byte.is_digit())
}

// Pieces tend to be chalked in order, so this is the first free number after the latest one.
pub fn next_number(pieces: [Piece]) -> ChalkNumber? {
  var number = Int(pieces.last()?.number else 0) + 1
  while pieces.any(piece => piece.number == number) { number += 1 }
  ChalkNumber.of(number)
}
