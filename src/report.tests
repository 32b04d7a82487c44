import ./helpers { txn }

test milliseconds {
  7us => "0.007 ms"
  61s => "61,000.000 ms"
}

test time_saved {
  1s, 4s => "Time saved: 3,000.000 ms, or 75.0% of the time with waiting.\n"
  5s, 4s => "Time lost: 1,000.000 ms, or 25.0% of the time with waiting.\n"
  4s, 4s => "Time saved: none.\n"
}

test "long chains are counted in ranges" {
  lines = histogram([1, 2, 2, 3, 11], 11).lines().map(line => line.words().list().join(" "))
  expect lines[0] == "1-2 3 {"#".repeat(40)}" and lines[1] == "3-4 1 {"#".repeat(14)}"
  expect lines[2] == "5-6 0" and lines[5] == "11 1 {"#".repeat(14)}" and lines.size == 6
}

test "the largest cascade comes first, and a long one is cut short" {
  found: List<Cascade> = [
    Cascade { root: txn(20) },
    Cascade { root: txn(21), dependents: [txn(22)] },
    Cascade { root: txn(23), dependents: List.filled_by(12, crew => txn(crew)) },
  ]
  expect cascades(found).lines() == [
    "Cascaded aborts:",
    "  T23.1 took 12 with it: T0.1, T1.1, T2.1, T3.1, T4.1, T5.1, T6.1, T7.1, T8.1, T9.1, (2 more)",
    "  T21.1 took 1 with it: T22.1",
  ]
}
