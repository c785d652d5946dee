import ./helpers { random_tube }

test "a route reads back as the tube that it was written from" (seed: Int) {
  shape = random_tube(seed, 12)
  expect parse(write(shape)) == shape
}

test "text that isn't a lawful tube is refused" {
  text = each(
    "",
    "5x5",
    "5 0,0",
    "0x5 0,0",
    "21x5 0,0",
    "5x5 5,0",
    "5x5 0,0 X1",
    "5x5 0,0 R0",
    "5x5 2,0 R-1",
    "5x5 0,0 R1 R1",
    "5x5 0,0 F",
    "5x5 0,0 R1 D1 L1 U1",
    "5x5 1,0 R9223372036854775807",
  )
  expect parse(text) is none
}
