// Reads the file that --day names: a firm's own materials, jobs and deadlines, and failures to
// stage.
import cli
import ./failures { Kind, Staged, Trigger }
import ./jobs { Job, JobId }
import ./network { Delay }
import ./transactions { Changes, Material }
import ./workload { Names, Workload }

pub data Day { workload: Workload, staged: List<Staged> }

pub type Refusal = bad_line(number: Int, Mistake) | no_jobs

pub Refusal is Shown {
  fn text(self) -> Text {
    match self {
      :bad_line(number, mistake) => "line {number}: {mistake}"
      :no_jobs => "the file has no jobs"
    }
  }
}

pub type Mistake =
  | wrong_form(Form)
  | declared_twice(Noun, name: Text)
  | undeclared(Noun, name: Text)
  | repeated(Noun, name: Text)
  | not_in_job(material: Text, job: Text)
  | second_deadline(job: Text)

pub Mistake is Shown {
  fn text(self) -> Text {
    match self {
      :wrong_form(form) => "expected {form.description}"
      :declared_twice(noun, name) => "{noun.name} {name} is declared twice"
      :undeclared(noun, name) => "{noun.name} {name} isn't declared on an earlier line"
      :repeated(noun, name) => "{noun.name} {name} is listed twice"
      :not_in_job(material, job) => "job {job} doesn't change {material}"
      :second_deadline(job) => "job {job} already has a deadline"
    }
  }
}

pub type Noun = material | job

const max_number = 1_000_000_000

pub table Form | description: Str {
  line         | "material, job, fail or deadline"
  material     | "material NAME COUNT"
  job          | "job NAME CREW: CHANGES, or job NAME CREW after JOBS: CHANGES"
  failure      | "fail JOB MATERIAL MOMENT KIND"
  deadline     | "deadline JOB TIME"
  name         | "a name, which is one word without commas or colons"
  count        | "a count from 0 to 1000000000"
  change       | "a material and an amount, as in shelves -2"
  amount       | "an amount with a sign, and a size from 1 to 1000000000"
  moment       | "grant, prepare, vote or commit"
  kind         | "crash or cut-off"
  time         | "a time from 1us to 1m, as in 50ms"
}

// What the lines so far have declared, in their order.
type Reader {
  materials: Map<Text, Material> = Map(),
  crews: Map<Text, Size> = Map(),
  job_ids: Map<Text, JobId> = Map(),
  workload: Workload = Workload { stock: [], jobs: [] },
  staged: List<Staged> = [],
}

pub fn parse(text: Str) -> Day {
  var reader = Reader {}
  for at, line in text.lines() {
    reader.read_line(line) catch mistake { fail Refusal.bad_line(at + 1, mistake) }
  }

  if reader.job_ids.is_empty() { fail Refusal.no_jobs }
  names = Names {
    materials: reader.materials.keys(),
    crews: reader.crews.keys(),
    jobs: Map.of_pairs(reader.job_ids.map((name, id) => (id, name))),
  }

  Day { workload: Workload { ..reader.workload, names }, staged: reader.staged }
}

fn Reader.read_line(edit self, line: Str) {
  words = line.words().list()
  keyword = words.first() else return
  if keyword.starts_with("#") { return }
  match keyword {
    "material" => @read_material(words)
    "job" => @read_job(line)
    "fail" => @read_failure(words)
    "deadline" => @read_deadline(words)
    else => fail Mistake.wrong_form(:line)
  }
}

fn Reader.read_material(edit self, words: [Str]) {
  [_, name, digits] = words else fail Mistake.wrong_form(:material)
  check_name(name)
  if @materials.has(name) { fail Mistake.declared_twice(:material, name) }
  count = number(digits) else fail Mistake.wrong_form(:count)
  @materials[name] = @workload.stock.size
  @workload.stock.push(count)
}

fn Reader.read_job(edit self, line: Str) {
  (head, some(changes)) = line.cut(':') else fail Mistake.wrong_form(:job)
  words = head.words().list()
  [_, name, crew_name, ..] = words else fail Mistake.wrong_form(:job)
  check_name(name)
  check_name(crew_name)
  if @job_ids.has(name) { fail Mistake.declared_twice(:job, name) }
  job = Job { after: @read_after(words[3..]), changes: @read_changes(changes) }

  crew = @crews.get_or_insert(crew_name, @workload.jobs.size)
  @workload.jobs.grow_to(crew + 1, [])
  @job_ids[name] = JobId { crew, at: @workload.jobs[crew].size }
  @workload.jobs[crew].push(job)
}

// Only earlier jobs can be named, so no two jobs can hold each other.
fn Reader.read_after(self, words: [Str]) -> List<JobId> {
  if words.is_empty() { return [] }
  if words[0] != "after" { fail Mistake.wrong_form(:job) }
  var after = Set<JobId>()
  for item in words[1..].join(" ").split(',') {
    [name] = item.words().list() else fail Mistake.wrong_form(:name)
    id = @job_named(name)
    if after.has(id) { fail Mistake.repeated(:job, name) }
    after.add(id)
  }

  after.keys()
}

fn Reader.read_changes(self, list: Str) -> Changes {
  var changes = Map<Material, Int>()
  for item in list.split(',') {
    [name, signed] = item.words().list() else fail Mistake.wrong_form(:change)
    material = @material_named(name)
    if changes.has(material) { fail Mistake.repeated(:material, name) }
    changes[material] = amount(signed) else fail Mistake.wrong_form(:amount)
  }

  changes
}

fn Reader.read_failure(edit self, words: [Str]) {
  [_, job_name, material_name, moment, how] = words else fail Mistake.wrong_form(:failure)
  job = @job_named(job_name)
  material = @material_named(material_name)
  if not @workload.job(job).changes.has(material) {
    fail Mistake.not_in_job(material_name, job_name)
  }

  trigger = trigger_named(moment) else fail Mistake.wrong_form(:moment)
  kind = kind_named(how) else fail Mistake.wrong_form(:kind)
  @staged.push(Staged { job, material, trigger, kind })
}

fn Reader.read_deadline(edit self, words: [Str]) {
  [_, name, time] = words else fail Mistake.wrong_form(:deadline)
  id = @job_named(name)
  edit job = @workload.job(id)
  if job.deadline is not none { fail Mistake.second_deadline(name) }
  job.deadline = delay(time) else fail Mistake.wrong_form(:time)
}

fn Reader.job_named(self, name: Str) -> JobId {
  @job_ids.get(name) else fail Mistake.undeclared(:job, name)
}

fn Reader.material_named(self, name: Str) -> Material {
  @materials.get(name) else fail Mistake.undeclared(:material, name)
}

fn check_name(word: Str) {
  if word.has(',') or word.has(':') { fail Mistake.wrong_form(:name) }
}

fn number(digits: Str) -> Int? {
  value = try digits.parse_digits(10)
  if value <= max_number { value } else { none }
}

fn amount(word: Str) -> Int? {
  size = try number(try (word.strip_prefix("+") else word.strip_prefix("-")))
  if size == 0 { return none }
  if word.starts_with("-") { -size } else { size }
}

data TimeOption { time: Delay }

TimeOption is cli.Cli

// A time is written as for --hop, so it's read as an option is. time.parse_duration takes more.
fn delay(word: Str) -> Duration? {
  option = cli.parse<TimeOption>("lean", ["--time={word}"]) catch _ { return none }
  option.time
}

table trigger_named(word: Str) -> Trigger? {
  "grant"   => :grant
  "prepare" => :prepare
  "vote"    => :vote
  "commit"  => :commit
  else      => none
}

table kind_named(word: Str) -> Kind? {
  "crash"   => :crash
  "cut-off" => :cut_off
  else      => none
}
