import ./helpers { black, green }

test "a lid fits from the tightest gap to the loosest, and not a tenth beyond" {
  tank = black(1, 450.0)
  expect not Pair { tank, lid: black(1, 449.6) }.fits(usual_clearance)
  expect Pair { tank, lid: black(1, 449.5) }.fits(usual_clearance)
  expect Pair { tank, lid: black(1, 447.0) }.fits(usual_clearance)
  expect not Pair { tank, lid: black(1, 446.9) }.fits(usual_clearance)
}

test "a lid doesn't fit if it's bigger than the opening, or of another color" {
  expect not Pair { tank: black(1, 450.0), lid: black(1, 451.0) }.fits(usual_clearance)
  expect not Pair { tank: black(1, 450.0), lid: green(1, 449.0) }.fits(usual_clearance)
}

test "a tank and a lid may have the same number, but two pairs can't share either" {
  (one, two) = (black(1, 450.0), black(2, 450.0))
  expect share_nothing([Pair { tank: one, lid: two }, Pair { tank: two, lid: one }])
  expect not share_nothing([Pair { tank: one, lid: one }, Pair { tank: two, lid: one }])
  expect not share_nothing([Pair { tank: one, lid: one }, Pair { tank: one, lid: two }])
}
