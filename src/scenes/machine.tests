// The tests in this folder run the real main on a simulated machine. These are their helpers.
import codec
import server/scenarios { CommandResult, main_host, run_command, write_file }
import /src/main
import /src/samples { earlier_output, sample_grid }

// Runs a test's commands on a machine that has two rasters, and an earlier output.
pub fn with_tool(scene: fn()) {
  scenarios.run(main.main, autostart: false, files: [("out", earlier_output)], () => {
    write_file("sea", sample_grid(5, 3).raster_file())
    write_file("land", sample_grid(20, 35).raster_file())
    scene()
  })
}

pub fn file_names() -> List<Text> {
  var names = List<Text>()
  main_host().edit_disk(disk => { names = disk.files.keys().sorted() })
  names
}

pub fn printed(lines: Str) -> CommandResult { CommandResult { stdout: "{lines}\n" } }

pub fn refusal(exit_code: Int, message: Str) -> CommandResult {
  CommandResult { exit_code, stderr: "pyramid: {message}\n" }
}

pub fn infinite_at(column: Int, row: Int) -> CommandResult {
  cell = "the cell at column {column}, row {row}"
  refusal(1, "bad raster: {cell} is infinite; mark missing data as NaN")
}

pub fn damaged_at(column: Int, row: Int, level: Int) -> CommandResult {
  refusal(1, "bad pyramid: the cell at column {column}, row {row} of level {level} is damaged")
}

pub fn clash_at(column: Int, row: Int, level: Int, nodata: Int) -> CommandResult {
  cell = "the cell at column {column}, row {row} of level {level}"
  refusal(2, "{cell} is {nodata}, and would be mistaken for a hole; choose another --nodata")
}

// The pyramid of an 11 x 7 raster.
const sea_hex = """
  4e4450310b00000007000000
  060000000400000001000000
  154c414c6d4c664c007e6d4c040401020002
  1d4c444c434c2d4c7a4c007e040304020300
  007e734b484c4e4c534c734c000104040102
  264b007e164c204c4a4c4d4c010002010201
  030000000200000001000000
  2c4c4b4c754c0f0905
  4c4b3d4c5a4c020b06
  020000000100000001000000314c664c250b
  0100000001000000080000003d4c3000000000000000
  """

pub fn sea_pyramid() -> List<u8> {
  codec.from_hex(sea_hex.replace("\n", "")) else panic("it's hex")
}

// Runs an export on a machine that has that pyramid, and two damaged copies.
pub fn expect_export(arguments: Str, expected: CommandResult) {
  with_tool(() => {
    var damaged = sea_pyramid()
    (damaged[59], damaged[61]) = (3, 0x7c)  // In level 1, these are cells (5, 1) and (0, 2).
    write_file("sea.ndp", sea_pyramid())
    write_file("old.ndp", damaged)
    write_file("cut.ndp", sea_pyramid()[..165])
    expect run_command("export {arguments}") == expected
  })
}
