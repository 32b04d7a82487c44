// What the output calls things, and how it writes times and amounts. A day's own names are used
// where there are any, and otherwise numbers.
import ./crew { Try }
import ./history { History, Node }
import ./jobs { JobId }
import ./transactions { Material, TxnId }
import ./workload { Workload }

// The history is that of the run that's being described, and says which job each transaction tried.
pub data Labels { workload: read Workload, history: read History }

pub fn Labels.material(self, material: Material) -> Text {
  names = @workload.names else return material_name(material)
  names.materials[material]
}

pub fn Labels.crew(self, crew: Size) -> Text {
  names = @workload.names else return "{crew}"
  names.crews[crew]
}

pub fn Labels.job(self, job: JobId) -> Text {
  names = @workload.names else panic("only a day's jobs are skipped, given up or listed")
  names.jobs[job]
}

pub fn Labels.txn(self, id: TxnId) -> Text {
  if @workload.names is none { return "{id}" }
  Try { job, number } = @history.starts[id].which
  "{@job(job)}.{number}"
}

const drawn_materials: List<Text> = ["shelves", "brackets", "panels", "rails", "hinges", "lights"]

fn material_name(material: Material) -> Text {
  drawn_materials.get(material) else "material {material}"
}

pub fn milliseconds(time: Duration) -> Text {
  "{(time.micros() / 1000).with_commas()}.{(time.micros() % 1000).zero_pad(3)} ms"
}

pub fn node_name(node: Node) -> Text { "shard {node.shard} replica {node.peer}" }

pub fn signed(amount: Int) -> Text {
  if amount > 0 { "+{amount}" } else { "{amount}" }
}
