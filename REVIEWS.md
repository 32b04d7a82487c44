# Reviews

## 2027-01-09, at 9712e37

One bug was found, a stall. No run gave a wrong count, took back an answer or panicked.

### Bug: a job on many shards never finishes, though most messages arrive
    awk 'BEGIN { for (n = 0; n < 20; n++) print "material m" n " 100"
      printf "job all ann: m0 -1"; for (n = 1; n < 20; n++) printf ", m%d -1", n; print "" }' > wide.txt
    tmp/main --day wide.txt --shards 20 --loss 40 --answers leaning

- **Right answer:** `all: done`, with every count at 99. There's one job, enough stock and no planned
  failure, and 60% of messages arrive. README.md allows for a stall "when most messages are lost", and
  the test "however many nodes there are, a run ends and passes if most messages arrive" promises an
  end for up to 40 shards and 45% loss.
- **What it did:** `the leaning run stalled with 0 of 1 jobs done`, and exit code 3. The trace shows
  279 tries, all aborted. One run or the other stalled for each seed from 1 to 20.
- A job on 50 shards stalls at 30% loss, and one on 10 shards sometimes does at 49%. None on up to 6
  shards did, and none at 20% loss or less.

### For the owner to decide
The first two use this day, which has no failures:

    awk 'BEGIN { for (n = 0; n < 4; n++) print "material m" n " 1000"
      for (n = 0; n < 200; n++) print "job j" n " c" n % 8 ": m" n % 4 " -1, m" (n + 1) % 4 " -1\ndeadline j" n " 10ms" }' > rush.txt
    tmp/main --day rush.txt

1. **Should a job that missed its deadline look like one that met it?** This is NOTES.md's open
   question, and it takes no failure to meet it. Leaning gives up 1 job and waiting 169, so leaning
   seems to meet 199 deadlines. It meets none: each is 10 ms, and a commit takes over 20 ms. All 199
   are plain `done`, and no row counts them as late. So the firm can't "see which ones it meets only by
   leaning", as the ticket wants. Marking late jobs would show that, even if commits stay as they are.
2. **Should "Time saved" compare runs that did different work?** That report says `Time lost: 147.900
   ms, or 32.8%`, though leaning did 199 jobs and waiting 31. The table has those figures, but the
   verdict has no warning, as it does when the runs meet different numbers of failures.
3. **Are thousands of crews worth making fast?** README.md says that time grows with the square of a
   line, and that "4,000 take about 5 seconds". That's so with `--jobs 1`. With the default 50 jobs,
   `--crews 1000` took 19 s, `--crews 2000` 77 s and `--crews 4000` over 6 minutes, for 200,000 jobs.
   Eight crews do 800,000 in 22 s.

### What was tried
- About 159,000 generated days with deadlines, `after`, staged and drawn failures, loss and repeats.
  A separate script checked the counts, skips and give-up times against the trace and the answers, and
  worked out the report's waits and job counts again. All agreed.
- About 16,500 drawn runs, with up to 100 crews, 20 shards, 7 replicas and 49% loss. All passed.
- The 16 given cases, and 25 ways to write a time, which `deadline` and `--hop` read alike.
- Files with a byte order mark, CRLF, control characters or bad UTF-8, and ones that were empty,
  missing, linked or piped in. Output to a full device.
- 10,000 crews, jobs on 10,000 materials, 200,000 hurried jobs on a lossy network, 1,000 shards,
  101 replicas, `--failures 100000`, deadlines with every message lost, and the extremes of `--hop`
  and `--replication`.

## 2027-01-09, at 3a679ab

A second look at the same code. One more bug was found, a rare one. The stall above is still open.
No run gave a wrong count, took back an answer or panicked.

### Bug: a `fail` line can be spent on a replica that was replaced as leader
    awk 'BEGIN { print "material oak 100\nmaterial glue 100"
      for (n = 0; n < 22; n++) print "job j" n " ann: oak -1"
      print "job last ann: glue -1\nfail j0 oak prepare cut-off\nfail last glue grant crash" }' > two.txt
    tmp/main --day two.txt --shards 1 --seed 6 --trace leaning

- **Right answer:** the second line crashes replica 2, which has led the shard since 214 ms and grants
  `last` the lock that it uses. README.md says that the line "fails the leader of that material's
  shard", and the waiting run does crash replica 2.
- **What it did:** it crashed replica 0 at 751.765 ms. That had been replaced 537 ms before, and was
  just back from being cut off. The real leader never failed, so `last` took 22 ms, against 168 ms in
  the waiting run. The report gives each run 2 leader failures, and says `Time saved: 123.913 ms, or
  13.8%` with no warning. Yet leaning was 22 ms behind when `last` began.
- Seeds 16, 17 and 31 also crash the old leader, of the first 40. Drawn failures can too: in 249 of
  the 12,000 mixed runs below, but in none of 1,000 seeds with the default options.

### For the owner to decide
1. **Should a trace show every abort?** `--help` says that it prints "each event". In
   `tmp/main --seed 3 --trace leaning`, the report says `T3.33 took 8 with it`, and crew 3 hears that
   T3.33 aborted. But no shard is shown aborting it, so the trace gives no cause for the transaction
   that began the cascade. 30 of the first 200 seeds have such an abort, with the default options.
2. **Should a lost message still be repeated?** It is, so `--repeats` takes back some of `--loss`, and
   no page says so. `--loss 100 --repeats 100 --replicas 1` does all 400 jobs, though `--help` calls
   that 100% of messages lost. Someone who sets both tests a kinder network than they asked for.

### What was tried
- 12,000 drawn runs with up to 40 failures, 1 to 5 replicas, hops from 1us to 20ms, replication from
  1us to 1s, loss and repeats. A separate script worked out the leaning run's six rows of transactions,
  its chains and who was in each listed cascade from the trace. All agreed, but for the chain lengths
  in 41 runs, each of which has an abort that the trace leaves out.
- A search for a cascade that feeds on its own retries and never ends: up to 1,000 crews and 200
  shards, hops down to 1us, and days bred to abort the most. Every cascade ended.
- 1,000 crews at 49% loss, 51 replicas at 30%, even numbers of replicas, 4,000 failures in 160,000
  jobs, 1,000 jobs of 300 materials each, and a million materials. Each took under 20 seconds.
  3,000 shards took 4 seconds, and runs on 10,000 and 100,000 were stopped after 25.
- Days whose names are keywords, start with `#` or are wide characters. Odd spaces, minus signs and
  numbers, a bare CR, a day given twice in one file, and the report piped back in as a day.
