fn reads_back(micrometres: Coordinate) -> Bool {
  Thousandths.read(millimetres(micrometres)) == Thousandths.units(micrometres)
}

test "a length reads back exactly, whatever its fraction" {
  for micrometres in -2000..=2000 { expect reads_back(micrometres) }
}

test "a length of any size reads back exactly" (micrometres: Coordinate) {
  expect reads_back(micrometres)
}
