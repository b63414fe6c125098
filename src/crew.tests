import system { FakeDisk }
import ./samples { earlier_output }
import ./output_file

with Fs, Disk, FileInfo, FileControl = FakeDisk.new()

// Each job writes its number at that offset, and later jobs are quicker. Returns the outcomes'
// times.
fn save_numbers(count: u8, failing: Int? = none) -> List<Duration> {
  output_file
    .save("out", out => run(count, out, job => {
      time = 15ms * (count - job)
      _ = tasks.sleep(time)
      if failing == job { fail io.error("input", :changed) }
      out.write_at(job, [u8(job)])
      Outcome { times: [time], coarsest: [] }
    }))
    .flat_map(outcome => outcome.times)
}

test "outcomes come in the jobs' order, however the cores interleave" {
  simulate(only: [], () => { expect save_numbers(5) == [75ms, 60ms, 45ms, 30ms, 15ms] })

  expect io.read("out") == [0, 1, 2, 3, 4]
}

test "a sync that fails along the way fails the save, though the last one would work" {
  io.save("out", earlier_output)
  Disk.failing_syncs = 1
  expect save_numbers(5) fails io.Error { path: "out", reason: :other, .. }
  expect Disk.sync(whole: false) returned :failed(_)
  expect io.read("out") == earlier_output.bytes
}

test "a job that fails stops the rest, and the syncing" {
  io.save("out", earlier_output)
  expect save_numbers(5, failing: each(0..5)) fails io.Error { path: "input", .. }
  expect io.read("out") == earlier_output.bytes
  expect Fs.files.keys() == ["out"]
}

test "the first job's refusal wins, though a later one comes sooner, and no more jobs start" {
  simulate(only: [], () => {
    expect output_file.save("out", out => run(300, out, job => {
      if job == 299 { panic("it started after a refusal") }
      _ = tasks.sleep(if job == 0 { 100ms } else { 15ms })
      if job <= 1 { fail BadRaster.infinite_cell(0, job) }
      Outcome { times: [], coarsest: [] }
    })) fails BadRaster.infinite_cell(0, 0)
  })

  expect Fs.files.is_empty()
}
