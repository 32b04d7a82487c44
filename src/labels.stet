// What the output calls things: a day's own names, or else numbers.
import ./crew { Try }
import ./history { History }
import ./jobs { JobId }
import ./transactions { Material, TxnId }
import ./workload { Workload, material_name }

// The history is that of the run that's being described, and says which job each transaction tried.
pub data Labels { workload: read Workload, history: read History }

pub fn Labels.material(self, material: Material) -> Text {
  names = @workload.names else return material_name(material)
  names.materials[material]
}

pub fn Labels.crew(self, crew: Size) -> Text {
  names = @workload.names else return "{crew}"
  names.crews[crew]
}

pub fn Labels.job(self, job: JobId) -> Text {
  names = @workload.names else panic("only a day's jobs are skipped, given up or listed")
  names.jobs[job]
}

pub fn Labels.txn(self, id: TxnId) -> Text {
  if @workload.names is none { return "{id}" }
  Try { job, number } = @history.starts[id].which
  "{@job(job)}.{number}"
}
