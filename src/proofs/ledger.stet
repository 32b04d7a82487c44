// Lemmas about a stack of pending parts.
part of ledger

proof fn newest_is_last(parts: [Part], material: Material) {
  claim newest_writer(parts, material) == parts.last_where(part => part.changes.has(material))?.id
}

// Taking away a part with no writer of the material below it.
proof fn newest_without(parts: [Part], at: Int, material: Material) {
  require 0 <= at < parts.size
  require if parts[at].changes.has(material) { newest_writer(parts[..at], material) is none }
  claim newest_writer(parts.without(at), material) == newest_writer(parts, material)
    or (newest_writer(parts.without(at), material) is none
      and newest_writer(parts, material) == parts[at].id)

  if at < parts.size - 1 { newest_without(parts[..parts.size - 1], at, material) }
}

proof fn total_without(parts: [Part], at: Int, material: Material) {
  require 0 <= at < parts.size
  claim total_change(parts.without(at), material)
    == total_change(parts, material) - (parts[at].changes.get(material) else 0)
}

proof fn reads_nothing_pending(
  parts: [Part],
  at: Int,
  counts: Map<Material, Int>,
  outcomes: Map<TxnId, Outcome>,
) {
  require 0 <= at < parts.size and is_stack(parts, counts, outcomes)
  require every part in parts { not outcomes.has(part.id) }
  require every reading in parts[at].readings {
    if reading.writer is some(writer) { outcomes.get(writer) == :committed }
  }

  claim every reading in parts[at].readings { newest_writer(parts[..at], reading.material) is none }
}

proof fn commit_keeps_stack(
  parts: [Part],
  at: Int,
  counts: Map<Material, Int>,
  outcomes: Map<TxnId, Outcome>,
  new_counts: Map<Material, Int>,
  new_outcomes: Map<TxnId, Outcome>,
) {
  require 0 <= at < parts.size and is_stack(parts, counts, outcomes)
  require every material, _ in parts[at].changes { newest_writer(parts[..at], material) is none }
  require every material: Material {
    (new_counts.get(material) else 0)
      == (counts.get(material) else 0) + (parts[at].changes.get(material) else 0)
  }

  require every id: TxnId {
    if id == parts[at].id or outcomes.get(id) == :committed { new_outcomes.get(id) == :committed }
  }

  claim is_stack(parts.without(at), new_counts, new_outcomes)

  rest = parts.without(at)
  prove every i in 0..rest.size {
    every reading in rest[i].readings {
      fits(rest[i], reading, rest[..i], new_counts, new_outcomes)
    }
  } by {
    if i < at {
      prove rest[..i] == parts[..i]
      prove fits(parts[i], reading, parts[..i], counts, outcomes)
      prove not (parts[i].changes.has(reading.material) and parts[at].changes.has(reading.material))
    } else {
      newest_without(parts[..i + 1], at, reading.material)
      total_without(parts[..i + 1], at, reading.material)
    }
  }
}
