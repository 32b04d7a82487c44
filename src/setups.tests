// What the tests of whole runs share.
import random
import ./leader { Mode }
import ./network { Conditions }
import ./simulation { Run, Setup }

pub fn run(setup: Setup, mode: Mode) -> Run {
  simulation.watch(setup, mode, (_, _, _) => {})
}

// The default delays, with no message lost or repeated.
pub const clear = Conditions { hop: 500us, replication: 10ms }

pub fn poor_network(edit rng: random.Rng) -> Conditions {
  Conditions {
    hop: rng.between(100, 5000) * 1us,
    replication: rng.between(1, 10) * 1ms,
    loss: rng.below(3) * 10,
    repeats: rng.below(3) * 20,
  }
}
