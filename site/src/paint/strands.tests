import ../rules/helpers { tube_of }

fn outline(runs: [Run?]) -> List<(Bool, Int)> {
  of(runs).map(strand => (strand.is_glowing, strand.points.size))
}

test "a strand ends where the tube changes layers, or where a run is missing" {
  var runs = tube_of("5x4 0,1 R3 D2 L1 B U3 F R1").runs.map(run => some(run))
  expect outline(runs) == [(true, 4), (false, 4), (true, 2)]
  runs[1] = none
  expect outline(runs) == [(true, 2), (true, 2), (false, 4), (true, 2)]
}

test "a tube that's in front only at its ends glows there" {
  runs = tube_of("3x1 0,0 B R2 F").runs.map(run => some(run))
  expect outline(runs) == [(true, 2), (false, 4), (true, 2)]
}

test "a strand starts dark, falters three times, and is steady once it has warmed up" {
  number = each(0..3)
  levels = List.filled_by(301, step => powers(warm_up_seconds * F64(step) / 300.0)[number])
  drops = List.filled_by(300, step => levels[step] - levels[step + 1]).count(drop => drop > 0.2)
  expect levels[0] == 0.0 and drops == 3 and levels[300] == 1.0
}
