test "a curve passes through each band's loss, at the middle of its column" {
  expect curve([0, 3, 2, 0, 0, 0, 0, 6])
    == "M 0 10 H 15 C 25 10 35 40 45 40 C 55 40 65 30 75 30"
      + " C 85 30 95 10 105 10 C 115 10 125 10 135 10 C 145 10 155 10 165 10"
      + " C 175 10 185 10 195 10 C 205 10 215 70 225 70 H 240"
}

test "a strip is cut down from its top edge" {
  expect strip([2, 0, 0, 0, 0, 0, 1, 6])
    == "M 0 80 V 20 h 30" + " V 0 h 30".repeat(5) + " V 10 h 30 V 60 h 30 V 80 Z"
}

test "a wheel's sectors and bands run clockwise from the top" {
  blank: Sector = [0; 8]
  path = wheel(Lid { sectors: [[0, 0, 0, 0, 5, 0, 0, 0], [0, 0, 0, 0, 2, 0, 0, 0], blank, blank] })
  expect path.contains("L 0.0 -60.0 A 60 60 0 0 1 9.4 -59.3")
  expect path.contains("A 84 84 0 0 1 83.0 13.1")
}
