const clear = Conditions { hop: 1ms, replication: 10ms }

// Sends the numbers below 1000 at once, and returns them as they arrive, with the time.
fn arrivals(conditions: Conditions, link: Link) -> List<(Int, Duration)> {
  var network = Network<Int>.new(conditions, random.new(1)), arrived = List<(Int, Duration)>()
  for number in 0..1000 { network.send(link, number) }
  while network.next() is some(number) { arrived.push((number, network.now)) }
  arrived
}

test "replication keeps its order" {
  expect arrivals(clear, :replication) == List.filled_by(1000, number => (Int(number), 10ms))
}

test "hops overtake each other, but the clock never goes back" {
  arrived = arrivals(clear, :hop)
  expect arrived.size == 1000 and arrived.all(((_, time)) => 500us <= time <= 1500us)
  expect not arrived.map(((number, _)) => number).is_sorted()
  expect arrived.map(((_, time)) => time).is_sorted()
}

test "messages are lost and repeated as often as asked" {
  expect 750 < arrivals(Conditions { ..clear, loss: 20 }, :hop).size < 850
  expect arrivals(Conditions { ..clear, loss: 100 }, :hop).is_empty()
  expect arrivals(Conditions { ..clear, repeats: 100 }, :hop).size == 2000
}

test "a tick outlasts any round trip" (hop: Delay, replication: Delay) {
  tick = Conditions { hop, replication }.tick()
  expect tick >= replication * 2 and tick >= (hop / 2 + hop) * 2
}

test "a timer that goes last waits for all else at its time, but for nothing later" {
  var network = Network<Int>.new(clear, random.new(1))
  network.schedule_last(5ms, 3)
  network.schedule_last(5ms, 5)
  network.schedule_last(6ms, 7)
  network.schedule(5001us, 6)
  network.schedule(5ms, 1)
  for number in 1..=7 {
    expect network.next() == number
    if number is 1 | 3 { network.schedule(0s, number + 1) }
  }

  expect network.now == 6ms and network.next() is none
}

test "replicas are more patient on a lossier network, up to a limit" {
  (loss, ticks) = each((0, 4), (5, 4), (6, 5), (20, 8), (45, 15), (55, 20), (100, 20))
  expect Conditions { hop: 1ms, replication: 1ms, loss }.patience() == ticks
}
