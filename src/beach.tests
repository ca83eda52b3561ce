import ./sand { Direction }

test "a figure walks until the sand ends" {
  var beach = Beach(1, [], 1)
  for direction in [Direction.north, Direction.west] {
    for _ in 0..20 { beach.advance(List.filled(8, Action.step(direction))) }
  }

  for figure in beach.figures {
    expect figure.at == Spot { x: 0, y: 0 } and figure.did == :rest and figure.refusal == :edge
  }

  for direction in [Direction.south, Direction.east] {
    for _ in 0..20 { beach.advance(List.filled(8, Action.step(direction))) }
  }

  expect beach.figures.all(figure => figure.at == Spot { x: 17, y: 7 })
}

test "nobody takes more than a step in a beat" (seed: u64, beats: List<[Action; 8]>) {
  var beach = Beach(1, [], seed)
  for attempts in beats {
    before = beach.figures
    beach.advance(attempts)
    for index, figure in beach.figures {
      expect before[index].at.offset_to(figure.at).steps() <= 1 and figure.at.is_on_sand(1)
    }
  }
}
