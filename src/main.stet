import cli
import cores
import io
import sockets
import system
import ./build
import ./output_file
import ./estimate
import ./export
import ./flaws
import ./layout
import ./raster_file
import ./report

// Builds mean-pooled mip levels of a half-float raster, in which NaN marks missing data.
type Command =
  | build(raster: cli.File, pyramid: cli.File)  // write every coarser level, with its coverage
  | estimate(raster: cli.File)  // predict each level's time from a sample, and write nothing
  | export(pyramid: cli.File, export.Options)  // print a level as an Esri ASCII grid

Command is cli.Cli

type OutputIsInput {}

// A sync can't be interrupted, and may have gigabytes to write. A second Ctrl-C doesn't wait.
const time_to_stop = 60s

fn build_file(raster: Path, pyramid: Path) {
  // A path that can't be looked up is reported when it's opened, and the output's turn comes first.
  // That can't cost the raster, since `output_file.save` replaces no raster at all.
  is_own_raster = io.is_same_file(raster, pyramid) catch _ { false }
  if is_own_raster { fail OutputIsInput {} }
  start = Clock.monotonic()
  times = output_file.save(pyramid, out => {
    raster_file.with_open(raster, source => {
      build.write_pyramid(source, out, build.Cuts(source.shape, cores.count()))
    })
  })

  elapsed = Clock.monotonic() - start
  Console.print(
    "{report.table_of(times)}built in {report.milliseconds(elapsed)}, with reading and writing"
  )
}

fn estimate_file(raster: Path) {
  times = raster_file.with_open(raster, source => estimate.level_times(source))
  total = report.milliseconds(report.total(times))
  Console.print("{report.table_of(times)}about {total} on one core, without reading and writing")
}

fn report_error(exit_code: u8, message: Str) -> u8 {
  io.report(exit_code, "pyramid: {system.unquoted_line(message)}")
}

fn run(command: Command) -> u8 {
  match command {
    :build(raster, pyramid) => build_file(raster.path(), pyramid.path())
    :estimate(raster) => estimate_file(raster.path())
    :export(pyramid, options) => export.print(pyramid.path(), options)
  } catch e {
    return match e {
      OutputIsInput(_) => report_error(2, "the pyramid would overwrite its own raster")
      output_file.NotAPyramid(output) => {
        report_error(2, "{output.name} isn't a pyramid, so it won't be replaced")
      }
      output_file.TakenByLink(output) => {
        report_error(2, "{output.name} became a link during the build, so it won't be replaced")
      }
      layout.BadRaster(problem) => report_error(1, "bad raster: {problem}")
      layout.BadPyramid(problem) => report_error(1, "bad pyramid: {problem}")
      export.Missing(problem) => report_error(2, "{problem}")
      flaws.Clash(clash) => report_error(2, "{clash}")
      io.Error(problem) if problem.reason is :canceled => 1  // A signal needs no message.
      io.Error(problem) => report_error(1, problem.unquoted())
    }
  }

  0
}

fn read_command() -> Command {
  words = Env.args().map(word => "{word}")
  if words.first() == "export" { export.refuse_repeated_counts(words[1..]) }

  // An option's last value would hide a malformed one before it.
  cli.read<Command>("pyramid", reject_repeats: true)
}

fn main() -> u8 {
  command = read_command() catch e { return cli.report(e) }

  // An export has nothing to clean up, so a signal may end it at once.
  if command is :export(_, _) { return run(command) }

  // A signal cancels the work, so that its draft is removed, and only then ends the program.
  (exit_code, received) =
    sockets.until_signal([:int, :term, :hup], time_to_stop, () => run(command))
  if received is some(signal) { Signals.exit_with_signal(signal) }
  exit_code
}
