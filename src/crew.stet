// The rules that a crew follows. It does its jobs one at a time, each as a transaction, and starts
// a job again as a new transaction if that's aborted. A job that's after others waits for word of
// them, and is skipped unless they were all done. A job whose time is up is given up, as soon as
// it's sure to change nothing.
import ./jobs { Answer, Job, JobId }
import ./locks { Lock }
import ./protocol { Grant, Message, ToCrew }
import ./raft { Term }
import ./transactions { Changes, Material, Outcome, Part, Shard, TxnId, shard_of }

// A transaction as it was sent to be prepared. One that found too little stock changes nothing,
// but still has to commit, since the shortage may come from work that's then undone.
pub data Submission { id: TxnId, job: JobId, grants: List<Grant>, changes: Changes }

// What a crew has just done. Only the simulator listens.
pub type Event =
  | began(TxnId, Try)
  | submitted(Submission)
  | heard(TxnId, Outcome)
  | finished(JobId, Answer)

// Which of a job's transactions this is, counting from 1.
pub data Try { job: JobId, number: Size }

pub data Output { messages: List<Message> = [], events: List<Event> = [] }

pub type Crew {
  number: Size,
  shard_count: Size,
  jobs: List<Job>,
  jobs_finished: Size = 0,           // those that have their final answers, whatever those are
  word: Map<JobId, Answer> = Map(),  // the final answers that it has been told

  // Where to resume looking for a job in the next job's `after` that it has no word of. It looks
  // each time that word comes, so starting from the front would take quadratic time on a long list.
  after_cursor: Size = 0,

  tries: Size = 0,           // of the next job, so it's 0 until that starts
  is_overdue: Bool = false,  // The job's time is up, but its changes may yet commit.
  serial: Size = 1,
  grants: List<Grant> = [],  // from the first shards of the route
  newest_terms: Map<Shard, Term> = Map(),
  has_sent_this_tick: Bool = false,
}
  claim @shard_count > 0
  claim if @tries == 0 { @grants.is_empty() } else { @jobs_finished < @jobs.size }
  claim every grant in @grants { grant.id == TxnId { crew: @number, serial: @serial } }
  claim every at, grant in @grants {
    @jobs_finished < @jobs.size
      and shards_of(@jobs[@jobs_finished].changes, @shard_count).get(at) == grant.shard
  }

  claim if @is_overdue { @tries > 0 and @jobs[@jobs_finished].deadline is not none }

  // It's at work on a job only if it has been told that all that the job is after were done.
  claim if @tries > 0 { are_done(@jobs[@jobs_finished].after, @word) }

  // It has word of every job before the cursor.
  claim @after_cursor == 0
    or (@tries == 0
      and @jobs.get(@jobs_finished) is some(job)
      and @after_cursor <= job.after.size
      and every at in 0..@after_cursor { @word.has(job.after[at]) })

spec fn are_done(jobs: [JobId], word: Map<JobId, Answer>) -> Bool {
  every job in jobs { word.get(job) == :done }
}

// Whether `cause` is the first of these jobs that wasn't done.
spec fn is_first_undone(cause: JobId, jobs: [JobId], word: Map<JobId, Answer>) -> Bool {
  word.get(cause) is some(answer) and answer != :done and any at, job in jobs {
    job == cause and every before in 0..at { word.get(jobs[before]) == :done }
  }
}

// What a crew may send.
spec fn Crew.may_send(self, message: Message) -> Bool {
  :to_shard(shard, request) = message else return false
  if request is :release(id) | :give_up(id) { return id != @id() }
  if @tries == 0 { return false }
  job = @jobs.get(@jobs_finished)?.changes else return false
  match request {
    :lock(lock) => lock.id == @id() and every material: Material {
      lock.materials.has(material) == (job.has(material) and material % @shard_count == shard)
    }
    :prepare(part, term) =>
      @has_all_grants(job) and @has_read(part, shard, term) and @is_share(part, job, shard)
    else => false
  }
}

// Until then it can't know whether the job is short of stock.
spec fn Crew.has_all_grants(self, job: Changes) -> Bool {
  every material, _ in job {
    any grant in @grants { grant.shard == material % @shard_count }
  }
}

// The part has every reading of this transaction's grant from that shard, and so every writer.
spec fn Crew.has_read(self, part: Part, shard: Shard, term: Term) -> Bool {
  part.id == @id() and any grant in @grants {
    grant.id == part.id
      and grant.shard == shard
      and grant.term == term
      and grant.readings == part.readings
  }
}

// The part names the job's shards, and makes this one's changes unless any shard is short.
spec fn Crew.is_share(self, part: Part, job: Changes, shard: Shard) -> Bool {
  names_shards = every named: Shard {
    part.shards.has(named) == any material, _ in job { material % @shard_count == named }
  }

  names_shards and every material: Material {
    is_made = not @is_short(job) and material % @shard_count == shard
    part.changes.get(material) == if is_made { job.get(material) } else { none }
  }
}

spec fn Crew.is_short(self, job: Changes) -> Bool {
  any grant in @grants {
    any material, amount in job {
      material % @shard_count == grant.shard
        and grant.readings.first_where(reading => reading.material == material) is some(reading)
        and reading.count + amount < 0
    }
  }
}

spec fn Crew.has_deadline_for(self, job: JobId) -> Bool {
  @tries > 0 and job == @job_id() and @jobs.get(job.at)?.deadline is not none
}

spec fn Crew.may_have_sent_changes(self) -> Bool {
  job = @jobs.get(@jobs_finished)?.changes else return false
  @has_all_grants(job) and not @is_short(job)
}

// Whether the messages give up each lock that it has been granted, and the next that it needs.
spec fn Crew.lets_go(self, messages: [Message]) -> Bool {
  job = @jobs.get(@jobs_finished)?.changes else return false
  every at, shard in shards_of(job, @shard_count) {
    at > @grants.size or messages.has(:to_shard(shard, :give_up(@id())))
  }
}

pub fn Crew.new(number: Size, shard_count: Size, take jobs: List<Job>) -> Crew {
  require shard_count > 0 and jobs.all(job => not job.changes.is_empty())
  claim result.word.is_empty() and result.jobs_finished == 0 and result.tries == 0

  Crew { number, shard_count, jobs }
}

pub fn Crew.is_working(self) -> Bool { @tries > 0 }

pub fn Crew.deadline_of(self, job: JobId) -> Duration? { @jobs[job.at].deadline }

// Hears the final answer of a job that one of its own is after.
pub fn Crew.take_word(edit self, job: JobId, answer: Answer) {
  claim identical(self, Crew { ..old self, word: @word })
  claim @word.get(job) == ((old @word).get(job) else answer)
  claim every other: JobId { other == job or @word.get(other) == (old @word).get(other) }

  _ = @word.get_or_insert(job, answer)
}

// Starts or skips the next job, if there is one, the last is over and nothing holds it.
pub fn Crew.take_up_job(edit self) -> Output? {
  claim if result is some(output) {
    every sent in output.messages { @may_send(sent) }
  }

  claim identical(@jobs, old @jobs) and identical(@word, old @word) and @number == old @number

  claim @is_overdue == old @is_overdue

  // A job is held just until there's word of all that it's after.
  claim (result is not none)
    == (old @tries == 0
      and @jobs.get(old @jobs_finished) is some(job)
      and every earlier in job.after { @word.has(earlier) })

  // It's then started if they were all done, and is otherwise skipped, with nothing sent.
  claim match result {
    none => @jobs_finished == old @jobs_finished and @tries == old @tries
    some(output) => if are_done(@jobs[old @jobs_finished].after, @word) {
      @jobs_finished == old @jobs_finished and @tries == 1 and output.events is [:began(_, _)]
    } else {
      @jobs_finished == old @jobs_finished + 1
        and @tries == 0
        and output.messages.is_empty()
        and output.events is [:finished(job, :skipped(cause))]
        and job == (old self).job_id()
        and is_first_undone(cause, @jobs[job.at].after, @word)
    }
  }

  if @is_working() or @jobs_finished >= @jobs.size { return none }
  while @jobs[@jobs_finished].after.get(@after_cursor) is some(earlier) {
    if not @word.has(earlier) { return none }
    @after_cursor += 1
  }

  @after_cursor = 0
  match @jobs[@jobs_finished].after.first_where(earlier => @word[earlier] != :done) {
    some(cause) => @finish_job(:skipped(cause))
    none => @begin_try()
  }
}

// Sends the current request again if it has gone a whole tick without an answer.
pub fn Crew.tick(edit self) -> Output {
  claim every sent in result.messages { @may_send(sent) }
  claim identical(self, Crew { ..old self, has_sent_this_tick: @has_sent_this_tick })
  claim result.events.is_empty()

  if replace(edit @has_sent_this_tick, false) { return Output {} }
  Output { messages: @requests() }
}

// Hears that this job's time is up. Changes that have gone to the shards can't be called back,
// since those commit without the crew. So the job's answer then has to wait for their outcome.
pub fn Crew.pass_deadline(edit self, job: JobId) -> Output {
  claim every sent in result.messages { @may_send(sent) }
  claim identical(@jobs, old @jobs) and identical(@word, old @word) and @number == old @number

  // The job in hand is given up if it has a deadline, unless it could still change a count.
  claim if not (old self).has_deadline_for(job) {
    identical(self, old self) and result.events.is_empty()
  } else if (old self).may_have_sent_changes() {
    identical(self, Crew { ..old self, is_overdue: true }) and result.events.is_empty()
  } else {
    result.events == [Event.finished(job, :given_up)]
      and @jobs_finished == old @jobs_finished + 1
      and @tries == 0
      and @serial == old @serial + 1
      and (old self).lets_go(result.messages)
  }

  // It never gives up a job while it's free to send a part that changes a count.
  claim every shard: Shard, part: Frozen<Part>, term: Term {
    if @jobs_finished != old @jobs_finished
        and (old self).may_send(:to_shard(shard, :prepare(part, term))) {
      every material: Material { not part.changes.has(material) }
    }
  }

  if not @is_working() or job != @job_id() or @deadline_of(job) is none { return Output {} }
  if not @has_sent_changes() { return @give_up() }
  @is_overdue = true
  Output {}
}

pub fn Crew.receive(edit self, message: ToCrew) -> Output {
  claim every sent in result.messages { @may_send(sent) }

  // A job is over when its transaction commits. If that aborts, it's tried again unless overdue.
  claim identical(@jobs, old @jobs) and identical(@word, old @word) and @number == old @number
  claim if message is :decided(id, outcome) and id == (old self).id() and (old self).is_working() {
    is_over = outcome == :committed or old @is_overdue
    @serial == old @serial + 1
      and @jobs_finished == old @jobs_finished + (if is_over { 1 } else { 0 })
      and @tries == if is_over { 0 } else { old @tries + 1 }
  } else {
    @serial == old @serial and @jobs_finished == old @jobs_finished and @tries == old @tries
  }

  // It gives a job one final answer as it moves on. After a commit that's "done", however late,
  // unless a count was too low.
  claim if @jobs_finished == old @jobs_finished {
    every event in result.events { event is not :finished(_, _) }
  } else {
    result.events is [:heard(_, _), :finished(job, answer)]
      and job == (old self).job_id()
      and answer == match message {
        :decided(_, :aborted) => :given_up
        else => if (old self).is_short(@jobs[job.at].changes) { :out_of_stock } else { :done }
      }
  }

  // A job's time stays up until it's over, and no message puts it up.
  claim @is_overdue == (old @is_overdue and @jobs_finished == old @jobs_finished)
  claim if result.events is [_, :finished(_, :given_up)] { (old self).lets_go(result.messages) }

  // It keeps each grant as it came, until that transaction is over.
  claim @serial != old @serial
    or @grants == old @grants
    or (message is :granted(grant) and @grants == old @grants + [grant])

  match message {
    :granted(grant) => @take_grant(grant)
    :decided(id, outcome) => @take_outcome(id, outcome)
  }
}

fn Crew.id(self) -> TxnId { TxnId { crew: @number, serial: @serial } }

fn Crew.job_id(self) -> JobId { JobId { crew: @number, at: @jobs_finished } }

fn Crew.begin_try(edit self) -> Output {
  proved require @after_cursor == 0
    and @jobs.get(@jobs_finished) is some(job)
    and are_done(job.after, @word)
  proved require not @is_overdue

  @tries += 1
  @has_sent_this_tick = true
  Output { messages: @requests(), events: [:began(@id(), Try { job: @job_id(), number: @tries })] }
}

fn Crew.take_grant(edit self, grant: Grant) -> Output {
  // A leader that's cut off goes on granting locks after it has been replaced.
  edit newest_term = @newest_terms.get_or_insert(grant.shard, grant.term)
  if grant.term < newest_term { return Output {} }
  newest_term = grant.term

  // A late copy of a request can win a lock after its transaction is over.
  if grant.id != @id() {
    return Output { messages: [:to_shard(grant.shard, :release(grant.id))] }
  }

  if not @is_working() { return Output {} }
  route = @route()
  if route.get(@grants.size) != grant.shard { return Output {} }
  @grants.push(grant)
  @has_sent_this_tick = true
  if @grants.size < route.size { return Output { messages: @requests() } }

  submission = Submission { id: @id(), job: @job_id(), grants: @grants, changes: @changes() }
  Output { messages: @requests(), events: [:submitted(submission)] }
}

fn Crew.take_outcome(edit self, id: TxnId, outcome: Outcome) -> Output {
  if id != @id() or not @is_working() { return Output {} }
  answer: Answer = if @has_stock_for(@jobs[@jobs_finished].changes) { :done } else { :out_of_stock }
  var output = match outcome {
    :committed => {
      @end_try()
      @finish_job(answer)
    }
    :aborted if @is_overdue => @give_up()
    :aborted => {
      @end_try()
      @begin_try()
    }
  }

  output.events.insert(0, :heard(id, outcome))
  output
}

fn Crew.end_try(edit self) {
  @serial += 1
  @grants.clear()
}

// Lets go of each lock that it has, and of the one that it has asked for. If that word is lost,
// the leader repeats its grant until it's released.
fn Crew.give_up(edit self) -> Output {
  proved require @is_working()

  asked = @route().first_items(@grants.size + 1)
  messages = asked.map(shard => Message.to_shard(shard, :give_up(@id())))
  @end_try()
  Output { ..@finish_job(:given_up), messages }
}

fn Crew.finish_job(edit self, answer: Answer) -> Output {
  proved require @after_cursor == 0 and @grants.is_empty()

  job = @job_id()
  @jobs_finished += 1
  @tries = 0
  @is_overdue = false
  Output { events: [:finished(job, answer)] }
}

fn Crew.route(self) -> List<Shard> { shards_of(@jobs[@jobs_finished].changes, @shard_count) }

// A job's shards. Every crew locks in ascending order, so they can't deadlock.
fn shards_of(job: Changes, shard_count: Size) -> List<Shard> {
  claim every material, _ in job { result.has(material % shard_count) }
  claim every shard in result {
    any material, _ in job { material % shard_count == shard }
  }

  claim every at in 0..result.size {
    every before in 0..at { result[before] != result[at] }
  }

  Set.of(job.keys().map(material => shard_of(material, shard_count))).keys().sorted()
}

fn Crew.is_on(self, material: Material, shard: Shard) -> Bool {
  shard_of(material, @shard_count) == shard
}

// What it's waiting to have answered: the next lock, or else all of its parts.
fn Crew.requests(self) -> List<Message> {
  claim every sent in result { @may_send(sent) }

  if not @is_working() { return [] }
  if @route().get(@grants.size) is some(shard) {
    materials = @jobs[@jobs_finished].changes.keys().filter(material => @is_on(material, shard))
    return [:to_shard(shard, :lock(Lock { id: @id(), materials }))]
  }

  prove @has_all_grants(@jobs[@jobs_finished].changes)

  @grants.map(grant => Message.to_shard(grant.shard, :prepare(Frozen.of(@part(grant)), grant.term)))
}

// The whole job if there's stock for it, and otherwise nothing.
fn Crew.changes(self) -> Changes {
  job = @jobs[@jobs_finished].changes
  if @has_stock_for(job) { job } else { Map() }
}

fn Crew.has_sent_changes(self) -> Bool {
  claim result == @may_have_sent_changes()

  @grants.size == @route().size and @has_stock_for(@jobs[@jobs_finished].changes)
}

fn Crew.has_stock_for(self, job: Changes) -> Bool {
  claim result == not @is_short(job)

  @grants.all(grant => job.all((material, amount) => {
    not @is_on(material, grant.shard) or count_in(grant, material) + amount >= 0
  }))
}

fn count_in(grant: Grant, material: Material) -> Int {
  found = grant.readings.first_where(reading => reading.material == material)
  reading = found else panic("a grant has a reading of each material that was asked for")
  reading.count
}

fn Crew.part(self, grant: Grant) -> Part {
  proved require @grants.has(grant)
  claim result.id == @id() and result.readings == grant.readings
  claim @is_share(result, @jobs[@jobs_finished].changes, grant.shard)

  var changes = @changes()
  changes.retain((material, _) => @is_on(material, grant.shard))
  Part(@id(), @route(), grant.readings, changes)
}
