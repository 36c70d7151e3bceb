import ./grid { Point }
import ./helpers { cake }

// Links that people have already sent have to go on working, which a round trip doesn't show.
test "a link is spelled as it always has been" {
  var line = Line(cake.plan)
  expect line.step_to(Point { x: 2600, y: 5500 }) and line.step_to(Point { x: 2660, y: 5420 })

  // The bytes are 228, 128, 188 and 48.
  expect write(cake, line) == "cake/5IC8MA"
  expect parse("cake/5IC8MA") == some(Link.dance(4, line))
}

test parse {
  "cake"      => some(:room(4))
  "cake/"     => some(:damaged_dance(4))
  "cake/oops" => some(:damaged_dance(4))
  "pie/5IA"   => none
  ""          => none
}
