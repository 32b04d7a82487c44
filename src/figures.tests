const ages = 24h * 365 * 30_000  // A Duration holds only one of these.

test mean {
  [1us, 2us, 2us]    => 1us
  [ages, ages, ages] => ages
}
