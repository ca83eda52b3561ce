test "a new beach looks the same, whoever is on it" (scenery: u64, secrets: u64) {
  alone = Tide(1, [], Luck { scenery, secrets: 0 })
  expect Tide(each(1..=5), [], Luck { scenery, secrets }).beach.figures == alone.beach.figures
}

test "a person is as likely to get one figure as another" {
  var counts = [0; 8]
  for secrets in 0..800 {
    counts[Tide(2, [], Luck { scenery: 1, secrets: u64(secrets) }).seats[0]] += 1
  }

  expect counts.all(count => 70 <= count <= 130)
}
