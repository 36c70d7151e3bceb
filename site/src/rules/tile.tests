test "a dusty tile shines if the broom comes before the mop" {
  expect touched(:dusty, :broom) == :swept
  expect touched(:swept, :mop) == :shining
}

test "a dusty tile turns to mud if the mop comes first, and stays so" (partner: Partner) {
  expect touched(:dusty, :mop) == :muddy
  expect touched(:muddy, partner) == :muddy
}

test "a bare tile has to be swept before it can shine" {
  expect touched(:bare, :mop) == :bare
  expect touched(touched(:bare, :broom), :mop) == :shining
}
