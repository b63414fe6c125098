// How the command line is read. The commands themselves are tested in scenes/.
import server/scenarios { CommandResult, run_command, write_file }
import ./samples { three_by_three }
import ./scenes/machine { printed, refusal, with_tool }

test "a malformed option is refused before the file is looked at" with scenarios {
  (options, message) = each(
    ("--window 0 0 1 1", "exactly one of --level and --fit is needed"),
    ("--level 1 --fit 1", "exactly one of --level and --fit is needed"),
    ("--level 1.0", "--level has to be an integer"),
    ("--fit 0 --fit 1", "--fit was given twice"),
    ("--fit 0", "--fit: has to be at least 1"),
    ("--fit 1 --window 0 0 0 1", "--window: can't be empty"),
    ("--fit 1 --window 0 0 1 -1", "--window: can't be empty"),
    ("--fit 1 --window 0 0 1", "--window needs a value"),
    ("--fit 1 --place 0 0 0.0", "--place: takes decimals"),
    ("--fit 1 --place 0 0 -1", "--place: takes decimals"),
    ("--fit 1 --place 1e3 0 1", "--place: takes decimals"),
    ("--fit 1 --place 0 .5 1", "--place: takes decimals"),
    ("--fit 1 --min-cover 101", "--min-cover"),
    ("--fit 1 --min-cover -1", "--min-cover"),
    ("--fit 1 --min-cover 0.5", "--min-cover"),
    ("--fit 1 --nodata", "--nodata needs a value"),
    ("--fit 1 --nodata -+5", "--nodata needs a value"),
    ("--fit 1 --nodata=-+5", "--nodata must be"),
    ("--fit 1 --nodata=", "--nodata must be"),
    ("--fit 1 --nodata=--5", "--nodata must be"),
    ("--fit 1 --nodata 5 --nodata 5", "--nodata was given twice"),
  )
  with_tool(() => {
    result = run_command("export missing {options}")
    expect result.exit_code == 2 and result.stdout == ""
    expect result.stderr.contains(message)
  })
}

test "a malformed nodata value is refused before the file is looked at" with scenarios {
  value = each("-9999.0", "+5", "1e3", "nan", "-", "0x10", "1_0", "1000000000", "-0000000001", "٣")
  with_tool(() => {
    write_file("notes.txt", "not a pyramid\n")
    result = run_command("export notes.txt --level 1 --nodata {value}")
    expect result.exit_code == 2 and result.stdout == ""
    expect result.stderr.contains("--nodata must be an optional minus and 1 to 9 digits")
  })
}

fn given_twice(option: Str) -> CommandResult { refusal(2, "{option} was given twice (see --help)") }

test "--counts is refused if it's given twice, but a file may have that name" with scenarios {
  with_tool(() => {
    for name in ["sea.ndp", "--counts"] { write_file(name, three_by_three().pyramid_file()) }
    write_file("notes.txt", "not a pyramid\n")
    arguments = each(
      "sea.ndp --level 1 --counts --counts",
      "--counts sea.ndp --fit 1 --nodata 0 --counts",
      "notes.txt --counts --level 1 --counts",
    )
    expect run_command("export {arguments}") == given_twice("--counts")
    expect run_command("export --counts --level 1 -- --counts") == printed(
      "ncols 2\nnrows 2\nxllcorner 0\nyllcorner -4\ncellsize 2\nNODATA_value -99999\n4 1\n0 0"
    )
  })
}

test "every option that a command's help lists is refused if it's given twice" with scenarios {
  (command, operands) = each(("build", "a b"), ("estimate", "a"), ("export", "a"))
  with_tool(() => {
    for line in run_command("{command} --help").stdout.lines() {
      if not line.starts_with("  --") { continue }

      // A line has the option and a word for each of its values, and then a wide space.
      words = line.trim().cut_text("  ").0.words().list()
      once = "{words[0]}{" 1".repeat(words.size - 1)}"
      expect run_command("{command} {once} {operands} {once}") == given_twice(words[0])
    }
  })
}

test "the export's help describes the nodata value" with scenarios {
  with_tool(() => {
    expect run_command("export --help").stdout.contains("--nodata VALUE")
  })
}
