import ./samples { terrain }

test "a width factor leaves the first point still, and moves the banks with the ground" {
  expect terrain("100:9 110:2 120:9", 110, 120).adjusted(1.5, -0.25)
    == terrain("100:8.75 115:1.75 130:8.75", 115, 130)
  expect terrain("0:9 99999999:2", 0, 1).adjusted(99999999, 0) is none
}

test "impossible shapes have a flaw, and a vertical wall doesn't" {
  expect terrain("0:9 0:2 5:2 5:9", 0, 5).flaw() is none
  expect terrain("0:9 6:2 5:9", 0, 5).flaw() == "station 5 comes after 6"
  expect terrain("0:9 5:9", 5, 0).flaw() == "the left bank is to the right of the right bank"
  expect terrain("0:9 5:9", 0, 6).flaw() == "a bank lies beyond the end of the ground"
}

test "the channel's lowest point is between the banks, even if the land is lower" {
  expect terrain("0:1 10:9 15:4 20:3 30:9", 10, 30).channel_low() == 3
  expect terrain("0:1 30:9", 10, 20).channel_low() is none
}
