import ./helpers { first_job }

const monday = """
  # Monday
  material shelves 10

  job van bob: shelves +5
  material brackets 0
  job cafe ann after van: brackets +4, shelves -12
  job bank bob after cafe, van: shelves -1
  fail cafe shelves prepare cut-off
  """

test "a day keeps the file's order, for materials, crews, jobs, changes and afters" {
  Day { workload, staged } = parse(monday)
  (van, cafe) = (first_job(0), first_job(1))
  expect workload.stock == [10, 0]
  expect workload.jobs.map(jobs => jobs.map(job => job.after)) == [[[], [cafe, van]], [[van]]]
  expect workload.jobs[1][0].changes.map((material, by) => (material, by)) == [(1, 4), (0, -12)]
  expect staged == [Staged { job: cafe, material: 0, trigger: :prepare, kind: :cut_off }]

  names = try workload.names
  expect names.materials == ["shelves", "brackets"] and names.crews == ["bob", "ann"]
  expect names.jobs.keys() == [van, cafe, JobId { crew: 0, at: 1 }]
  expect names.jobs.values() == ["van", "cafe", "bank"]
}

test "spacing and line endings don't matter" {
  respaced = each(
    monday.replace("\n", "\r\n"),
    monday.replace("\n", " \n\t "),
    monday.replace(", ", ",").replace(": ", ":"),
    monday.replace(",", " ,").replace(":", " :").replace(" ", " \t"),
    "\u{feff}{monday}\n\n",
  )
  expect parse(respaced) == parse(monday)
}

test "any word is a name, and a material, a job and a crew may share one" {
  name = each("after", "job", "screw#8", "#8", "-5", "a.1", "étagère")
  text = "material {name} 1\njob {name} {name}: {name} -1\njob b {name} after {name}: {name} +1"
  workload = parse(text).workload
  expect workload.jobs[0][1].after == [first_job(0)] and (try workload.names).crews == [name]
}

test number {
  "0"                    => 0
  "1000000000"           => 1_000_000_000
  "1000000001"           => none
  "99999999999999999999" => none
  "+1"                   => none
  "-0"                   => none
}

test amount {
  "+1"          => 1
  "-1000000000" => -1_000_000_000
  "+1000000001" => none
  "5"           => none
  "+0"          => none
  "-0"          => none
  "-"           => none
  "+-1"         => none
}

test delay {
  "1us"     => 1us
  "1.5ms"   => 1500us
  "1s500ms" => 1500ms
  "1m"      => 1m
  "0ms"     => none
  "-5ms"    => none
  "1m1us"   => none
  "1.9us"   => none
  "50"      => none
  "--help"  => none
}

test "a deadline is its own job's, wherever it comes after that" {
  jobs = parse("{monday}\n  deadline bank 1m\ndeadline cafe 50ms").workload.jobs
  expect jobs.map(own => own.map(job => job.deadline)) == [[none, 1m], [50ms]]
}

// What's wrong with this line, if it comes after Monday's and before another bad one.
fn mistake_in(line: Str) -> Text {
  _ = parse("{monday}\n{line}\nnonsense") catch refusal {
    return "{refusal}".trim_prefix("line 9: ")
  }

  panic("the last line is always refused")
}

test mistake_in {
  "# fine"                                       => "line 10: expected material, job, fail or deadline"
  "Material oak 1"                               => "expected material, job, fail or deadline"
  "material oak"                                 => "expected material NAME COUNT"
  "material oak 1 # planks"                      => "expected material NAME COUNT"
  "material oak -1"                              => "expected a count from 0 to 1000000000"
  "material shelves 1"                           => "material shelves is declared twice"
  "job van cat: shelves +1"                      => "job van is declared twice"
  "job bar cat: oak +1"                          => "material oak isn't declared on an earlier line"
  "job bar cat after bar: shelves +1"            => "job bar isn't declared on an earlier line"
  "job bar cat after van, cafe, van: shelves +1" => "job van is listed twice"
  "job bar cat: shelves +1, shelves -1"          => "material shelves is listed twice"
  "job bar cat: shelves 1"                       => "expected an amount with a sign, and a size from 1 to 1000000000"
  "fail bar shelves vote crash"                  => "job bar isn't declared on an earlier line"
  "fail van oak vote crash"                      => "material oak isn't declared on an earlier line"
  "fail van brackets vote crash"                 => "job van doesn't change brackets"
  "fail van shelves abort crash"                 => "expected grant, prepare, vote or commit"
  "fail van shelves vote cut_off"                => "expected crash or cut-off"
  "fail van shelves vote"                        => "expected fail JOB MATERIAL MOMENT KIND"
  "deadline van"                                 => "expected deadline JOB TIME"
  "deadline van 50 ms"                           => "expected deadline JOB TIME"
  "deadline van 2m"                              => "expected a time from 1us to 1m, as in 50ms"
  "deadline bar 50ms"                            => "job bar isn't declared on an earlier line"
  "deadline van 1s\ndeadline van 1s"             => "line 10: job van already has a deadline"
}

test "a line of the wrong form is refused" {
  line = each(
    "material a,b 1",
    "material a: 1",
    "job bar cat shelves +1",
    "job bar: shelves +1",
    "job bar, cat: shelves +1",
    "job bar cat,dan: shelves +1",
    "job bar cat dan: shelves +1",
    "job bar cat after: shelves +1",
    "job bar cat after van,: shelves +1",
    "job bar cat after van cafe: shelves +1",
    "job bar cat:",
    "job bar cat: shelves +1,",
    "job bar cat: shelves + 1",
    "job bar cat: shelves +1 brackets +1",
    "job bar cat: shelves +1: brackets +1",
  )
  expect mistake_in(line).starts_with("expected ")
}

test "a file without jobs is refused" {
  expect parse(each("", "# Sunday\n", "material oak 1\n")) fails :no_jobs
}
