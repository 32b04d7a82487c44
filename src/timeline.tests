import ./leader { Mode }
import ./setups { restless }
import ./simulation { Setup, watch }

fn trace_of(setup: Setup, mode: Mode) -> List<Text> {
  var lines = List<Text>()
  _ = watch(setup, mode, (time, sighting, history) => {
    labels = Labels { workload: setup.workload, history }
    if line(time, sighting, labels) is some(shown) { lines.push(shown) }
  })

  lines
}

test "a trace shows each abort, with a true reason, before anyone acts on it" (
  seed: Int,
  mode: Mode,
) {
  set_time_limit(120s)
  var aborted_on = Map<Text, Set<Text>>(), leaned = Set<(Text, Text)>(), voted = Set<(Text, Text)>()
  var has_lost_leader = Set<Text>()
  for shown in trace_of(restless(seed), mode) {
    words = shown.words().map(word => word.trim_chars(ascii_set(",()")))
    match words[2..] {
      ["shard", shard, _, _, "takes", "over", ..] => has_lost_leader.add(shard)
      ["shard", shard, _, _, "votes", "yes", "for", id] => voted.add((shard, id))
      ["crew", _, "submits", id, ..] => for word in words[6..] { leaned.add((id, word)) }
      ["crew", _, "hears", "that", id, "aborted"] => expect aborted_on.has(id)
      ["shard", shard, _, _, "aborts", id, ..] => {
        match words[8..] {
          ["which", "leaned", "on", writer] =>
            expect leaned.has((id, writer)) and aborted_on.has(writer)
          ["as", "another", "shard", "did"] =>
            expect aborted_on.get(id) is some(shards) and shards.any(other => other != shard)
          ["whose", "lock", "was", "lost"] => {
            expect has_lost_leader.has(shard) or aborted_on.has(id)
            expect not voted.has((shard, id))
          }
          else => panic("an unknown reason: {shown}")
        }

        aborted_on.get_or_insert(id, Set()).add(shard)
      }
      else => {}
    }
  }
}
