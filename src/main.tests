// What the tests in end_to_end/ share: a simulated machine that runs the real main, and three maps.
import server/scenarios { CommandResult, main_host, read_file, run_command, write_file }
import ./drawings { drawing }

// Plays a scene on a machine that has just the files first, second and counts.
pub fn with_inputs(first: Str, second: Str, rows: [Text], scene: fn()) {
  scenarios.run(main, autostart: false, () => {
    write_file("first", first)
    write_file("second", second)
    write_counts(rows)
    scene()
  })
}

pub fn write_counts(rows: [Text]) { write_file("counts", "x,y,count\n" + rows.join("\n")) }

pub fn write_merges(rows: [Text]) { write_file("ours", "set,zone,merged\n" + rows.join("\n")) }

pub fn expect_check(first: Str, second: Str, rows: [Text], options: Str, expected: CommandResult) {
  with_inputs(first, second, rows, () => {
    expect run_command("check first second counts {options}") == expected
  })
}

pub fn refused(message: Str) -> CommandResult {
  CommandResult { exit_code: 2, stderr: "sliver: {message}\n" }
}

pub fn files_on_disk() -> List<Text> { main_host().edit_disk(disk => disk.files.keys().sorted()) }

pub const released_names: List<Text> = [
  "first.csv", "first.geojson", "merges.csv", "second.csv", "second.geojson",
]

pub fn released_in(folder: Str) -> List<Text> {
  released_names.map(name => read_file("{folder}/{name}") else panic("{folder} has no {name}"))
}

// Ash and Birch nearly fill West, and leave a sliver of Cedar in it, from x = 0.9 to x = 1.
pub fn with_town(scene: fn()) {
  first = drawing(["West: 0 0 1 1", "East: 1 0 2 1"])
  second = drawing(["Ash: 0 0 0.5 1", "Birch: 0.5 0 0.9 1", "Cedar: 0.9 0 2 1"])
  with_inputs(first, second, town_rows, scene)
}

pub const town_rows: List<Text> = [
  "0.25,0.5,30", "0.75,0.5,20", "0.95,0.5,3", "1.5,0.5,40", "9,9,0",
]

// Birch has a sliver of West, with 3 people in it.
pub fn with_county(scene: fn()) {
  first = drawing(["West: 0 0 40 10", "Central: 40 0 70 10", "East: 70 0 100 10"])
  second = drawing(["Ash: 0 0 38 10", "Birch: 38 0 70 10", "Cedar: 70 0 100 10"])
  with_inputs(first, second, county_rows, scene)
}

pub const county_rows: List<Text> = ["20,5,40", "39,5,3", "50,5,50", "85,5,30"]

pub const county_flags = """
  3 zones in the first set and 3 in the second, 123 people at 4 points, threshold 10

  Flagged (2):
    3 people in [first: West] minus [second: Ash] (43 - 40)
    3 people in [second: Birch] minus [first: Central] (53 - 50)

  """

// Two sets that agree, so that every check passes.
pub fn with_three_wards(scene: fn()) {
  first = drawing(["West: 0 0 10 10", "Central: 10 0 20 10", "East: 20 0 30 10"])
  second = drawing(["Ash: 0 0 10 10", "Birch: 10 0 20 10", "Cedar: 20 0 30 10"])
  rows: List<Text> = ["5,5,20", "15,5,30", "25,5,40"]
  with_inputs(first, second, rows, scene)
}
