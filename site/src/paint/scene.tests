import ../rules/helpers { dusty_room, straight_line }

test "the couple are painted as far along as they've danced, and rest at the tip" {
  line = straight_line(dusty_room(), 20)
  expect dancing_pose(line, 0.0).places == Glide(line, 0)
  expect dancing_pose(line, 12.25).places == Glide(line, 1225)
  expect dancing_pose(line, 20.0).places == Glide(line, 2000)
  expect resting_pose(line, 7.0).places == Glide(line, 2000)
}
