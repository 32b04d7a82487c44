# Reviews

## 2027-01-09, at 9712e37

One bug was found, a stall. No run gave a wrong count, took back an answer or panicked.

### Bug: a job on many shards never finishes, though most messages arrive
    awk 'BEGIN { for (n = 0; n < 20; n++) print "material m" n " 100"
      printf "job all ann: m0 -1"; for (n = 1; n < 20; n++) printf ", m%d -1", n; print "" }' > wide.txt
    tmp/main --day wide.txt --shards 20 --loss 40 --answers leaning

- **Right answer:** `all: done`, with every count at 99. There's one job, enough stock and no planned
  failure, and 60% of messages arrive. README.md allows for a stall "when most messages are lost", and
  the test "however many nodes there are, a run ends and passes if most messages arrive" promises an
  end for up to 40 shards and 45% loss.
- **What it did:** `the leaning run stalled with 0 of 1 jobs done`, and exit code 3. The trace shows
  279 tries, all aborted. One run or the other stalled for each seed from 1 to 20.
- A job on 50 shards stalls at 30% loss, and one on 10 shards sometimes does at 49%. None on up to 6
  shards did, and none at 20% loss or less.

### For the owner to decide
The first two use this day, which has no failures:

    awk 'BEGIN { for (n = 0; n < 4; n++) print "material m" n " 1000"
      for (n = 0; n < 200; n++) print "job j" n " c" n % 8 ": m" n % 4 " -1, m" (n + 1) % 4 " -1\ndeadline j" n " 10ms" }' > rush.txt
    tmp/main --day rush.txt

1. **Should a job that missed its deadline look like one that met it?** This is NOTES.md's open
   question, and it takes no failure to meet it. Leaning gives up 1 job and waiting 169, so leaning
   seems to meet 199 deadlines. It meets none: each is 10 ms, and a commit takes over 20 ms. All 199
   are plain `done`, and no row counts them as late. So the firm can't "see which ones it meets only by
   leaning", as the ticket wants. Marking late jobs would show that, even if commits stay as they are.
2. **Should "Time saved" compare runs that did different work?** That report says `Time lost: 147.900
   ms, or 32.8%`, though leaning did 199 jobs and waiting 31. The table has those figures, but the
   verdict has no warning, as it does when the runs meet different numbers of failures.
3. **Are thousands of crews worth making fast?** README.md says that time grows with the square of a
   line, and that "4,000 take about 5 seconds". That's so with `--jobs 1`. With the default 50 jobs,
   `--crews 1000` took 19 s, `--crews 2000` 77 s and `--crews 4000` over 6 minutes, for 200,000 jobs.
   Eight crews do 800,000 in 22 s.

### What was tried
- About 159,000 generated days with deadlines, `after`, staged and drawn failures, loss and repeats.
  A separate script checked the counts, skips and give-up times against the trace and the answers, and
  worked out the report's waits and job counts again. All agreed.
- About 16,500 drawn runs, with up to 100 crews, 20 shards, 7 replicas and 49% loss. All passed.
- The 16 given cases, and 25 ways to write a time, which `deadline` and `--hop` read alike.
- Files with a byte order mark, CRLF, control characters or bad UTF-8, and ones that were empty,
  missing, linked or piped in. Output to a full device.
- 10,000 crews, jobs on 10,000 materials, 200,000 hurried jobs on a lossy network, 1,000 shards,
  101 replicas, `--failures 100000`, deadlines with every message lost, and the extremes of `--hop`
  and `--replication`.
