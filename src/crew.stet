// Shares out the jobs that fill a draft, and keeps the disk busy while they run.
//
// Left alone, the system would hold most of the output in its cache until the last sync, and the
// disk would only start once the cores had finished. So one more thread syncs as they go.
import cores
import io
import tasks
import ./cascade { Outcome }
import ./draft { Draft }

// The shortest time from the start of one sync to the next. A small build ends before the first.
const sync_interval = 20ms

const job_finished = tasks.Notify.new()

type Jobs { count: Size, started: Size = 0, finished: List<(Size, Outcome)> = [] }

locked port Board = Jobs { start_next, finish, are_finished, take_outcomes }

fn Jobs.start_next(edit self) -> Size? {
  // Each job is handed out once.
  claim if result is some(job) {
    job == old @started and job < @count and @started == job + 1
  } else {
    @started >= @count
  }

  if @started >= @count { return none }
  @started += 1
  @started - 1
}

fn Jobs.finish(edit self, job: Size, take outcome: Outcome) { @finished.push((job, outcome)) }

fn Jobs.are_finished(self) -> Bool { @finished.size == @count }

// No proof follows the jobs across the cores, and a skipped one would leave zeros in the draft.
fn Jobs.take_outcomes(edit self) -> List<Outcome> {
  @finished.sort_by(((job, _)) => job)
  var outcomes = List<Outcome>()
  for (job, outcome) in take replace(edit @finished, []) {
    if job != outcomes.size { panic("a job was skipped or repeated") }
    outcomes.push(outcome)
  }

  if outcomes.size != @count { panic("a job was skipped or repeated") }
  outcomes
}

// Runs jobs 0 to `count - 1` on every core, and returns their outcomes in that order.
pub fn run(
  count: Size,
  out: Draft,
  work: concurrent fn(Size) -> Outcome fails io.Error,
) -> List<Outcome> {
  if count == 1 { return [work(0)] }
  workers = min(min(cores.count(), count), cores.most_threads)
  with Board = Jobs { count } {
    cores.each(workers + 1, core => {
      if core == workers { return sync_until_finished(out) }
      while Board.start_next() is some(job) {
        Board.finish(job, work(job))
        job_finished.wake_all()
      }
    })

    Board.take_outcomes()
  }
}

// It's canceled if a job fails.
fn sync_until_finished(out: Draft) {
  var pause = sync_interval
  while not job_finished.wait_until(pause, () => Board.are_finished()) and not tasks.is_canceled() {
    start = Clock.monotonic()
    out.sync()
    pause = max(sync_interval - (Clock.monotonic() - start), 0s)
  }
}
