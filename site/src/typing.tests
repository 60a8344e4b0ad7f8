import ./helpers { black }

fn after(keys: [Key]) -> Text {
  var typed = Typed {}
  for key in keys { typed.press(:second, key) }
  typed.second
}

expect after([:digit(4), :point, :point, :digit(5)]) == "4.5"
expect after([:point, :digit(5)]) == "0.5"
expect after([:backspace, :digit(4), :digit(5), :backspace]) == "4"
expect after([:digit(4), :digit(5), :clear]) == ""
expect after(List.filled(9, Key.digit(1))) == "111111111"

test "any run of keys is read as the number that it spells, or is refused" {
  var runs: List<Text> = [""]
  for _ in 0..8 {
    runs = [""] + runs.flat_map(run => ["0", "5", "."].map(key => run + key))
  }

  // A point that lands twice is one point.
  for run in runs.filter(run => not run.contains("..")) {
    text =
      after(run.bytes.map(key => if key == '.' { Key.point } else { Key.digit(Int(key - '0')) }))
    spelled = (if run.has('.') { "0{run}0" } else { run }).to_float()
    if (some(read_millimeters(text, :second)) catch _ { none }) is some(size) {
      expect spelled == F64(size.units) / 10.0
    }

    if (some(read_number(text)) catch _ { none }) is some(number) { expect spelled == F64(number) }
  }
}

test "a size can be spelled in several ways" {
  second = each("450", "450.", "450.0", " 450,0 ", "0450", "450.00")
  expect read_piece(Typed { first: "07", second }, :black) == black(7, 450.0)
}

test "a mistake names the field that it's in" {
  first = each("", "1.5", "-1", "10000", "x", "9".repeat(30))
  expect read_piece(Typed { first, second: "450" }, :black) fails Mistake { field: :first, .. }
  second = each("", ".", "0", "-450", "450.55", "2000", "4505", "x", "4.5.0", "9".repeat(30))
  expect read_piece(Typed { first: "1", second }, :black) fails Mistake { field: :second, .. }
}

test "a size with a thousands separator isn't read as a thousandth of itself" {
  second = each("1,200", "1.200")
  expect read_piece(Typed { first: "1", second }, :black) fails Mistake { field: :second, .. }
}

test "of all short texts, just those that plainly spell tenths of a millimeter are read" {
  var texts: List<Text> = [""]
  for _ in 0..5 {
    texts =
      [""] + texts.flat_map(text => ["0", "4", ".", ",", "e", "+", "-"].map(key => text + key))
  }

  var meanings = Map<Text, Int>()
  for whole in texts.filter(text => text.bytes.all(byte => byte.is_digit())) {
    tenths = (whole.to_int() else 0) * 10
    for point in [".", ","] {
      for (ending, more) in [("0", 0), ("00", 0), ("4", 4), ("40", 4)] {
        meanings["{whole}{point}{ending}"] = tenths + more
      }

      if whole.is_empty() { continue }
      meanings[whole] = tenths
      meanings["{whole}{point}"] = tenths
    }
  }

  for text in texts {
    expect (some(read_millimeters(text, :second).units) catch _ { none }) == meanings.get(text)
  }
}

test "any piece reads back as it's shown" (piece: Piece) {
  expect read_piece(Typed { first: "{piece.number}", second: "{piece.size}" }, piece.color) == piece
}

expect next_number([]) == 1
expect next_number([black(8, 450.0), black(20, 450.0), black(7, 450.0)]) == 9
expect next_number([black(9999, 450.0)]) is none
