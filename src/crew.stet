// Shares out the jobs that fill a draft, and keeps the disk busy while they run.
//
// Left alone, the system would hold most of the output in its cache until the last sync, and the
// disk would only start once the cores had finished. So one more thread syncs as they go.
import cores
import io
import tasks
import ./cascade { Outcome }
import ./draft { Draft }
import ./layout { BadRaster }

// The shortest time from the start of one sync to the next. A small build ends before the first.
const sync_interval = 20ms

const job_finished = tasks.Notify.new()

type Ending = done(Outcome) | refused(BadRaster)
type Jobs { count: Size, started: Size = 0, finished: List<(Size, Ending)> = [] }

locked port Board = Jobs { start_next, finish, are_finished, take_endings }

fn Jobs.start_next(edit self) -> Size? {
  // Each job is handed out once.
  claim if result is some(job) {
    job == old @started and job < @count and @started == job + 1
  } else {
    @started >= @count
  }

  if @started >= @count { return none }
  @started += 1
  @started - 1
}

// After a refusal, no more jobs start. Every earlier one has, and goes on in case it's refused too.
fn Jobs.finish(edit self, job: Size, take ending: Ending) {
  if ending is :refused(_) { @count = @started }
  @finished.push((job, ending))
}

fn Jobs.are_finished(self) -> Bool { @finished.size == @count }

// No proof follows the jobs across the cores, and a skipped one would leave zeros in the draft.
fn Jobs.take_endings(edit self) -> List<Ending> {
  @finished.sort_by(((job, _)) => job)
  var endings = List<Ending>()
  for (job, ending) in take replace(edit @finished, []) {
    if job != endings.size { panic("a job was skipped or repeated") }
    endings.push(ending)
  }

  if endings.size != @count { panic("a job was skipped or repeated") }
  endings
}

// Runs jobs 0 to `count - 1` on every core, and returns their outcomes in that order. If any
// refuse the raster, it fails as the first of them in that order did, whichever was quickest.
pub fn run(
  count: Size,
  out: Draft,
  work: concurrent fn(Size) -> Outcome fails io.Error | BadRaster,
) -> List<Outcome> {
  if count == 1 { return [work(0)] }
  workers = min(min(cores.count(), count), cores.most_threads)
  with Board = Jobs { count } {
    cores.each(workers + 1, core => {
      if core == workers { return sync_until_finished(out) }
      while Board.start_next() is some(job) {
        ending = Ending.done(work(job)) catch BadRaster(problem) { Ending.refused(problem) }
        Board.finish(job, ending)
        job_finished.wake_all()
      }
    })

    var outcomes = List<Outcome>()
    for ending in take Board.take_endings() {
      match take ending {
        :done(outcome) => outcomes.push(outcome)
        :refused(problem) => fail problem
      }
    }

    outcomes
  }
}

// It's canceled if a job can't read or write.
fn sync_until_finished(out: Draft) {
  var pause = sync_interval
  while not job_finished.wait_until(pause, () => Board.are_finished()) and not tasks.is_canceled() {
    start = Clock.monotonic()
    out.sync()
    pause = max(sync_interval - (Clock.monotonic() - start), 0s)
  }
}
