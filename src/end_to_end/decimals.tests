// Releases that are rounded by --decimals. src/rounding.tests tries more shapes, without main.
import server/scenarios { CommandResult, read_file, run_command, write_file }
import ../census { Side }
import ../drawings { drawing }
import ../main {
  county_flags, county_rows, files_on_disk, refused, released_in, with_inputs, write_counts,
  write_merges,
}

// The same county, as a mapping program would export it.
fn with_exported_county(scene: fn()) {
  first = drawing([
    "West: 0.001234567 0 40.126789012 10",
    "Central: 40.126789012 0 69.994999999 10",
    "East: 69.994999999 0 100.004 10",
  ])
  second = drawing([
    "Ash: 0.001234567 0 38.333333333 10",
    "Birch: 38.333333333 0 69.994999999 10",
    "Cedar: 69.994999999 0 100.004 10",
  ])
  with_inputs(first, second, county_rows, scene)
}

// Checks that a released set has just the land of the file "rounded", whose zones these are.
fn expect_rounded(released: Str, summary: Str, zones: [(Str, Int)]) {
  var lines = ""
  for side in Side.all {
    for (name, count) in zones {
      lines += "  0 people in [{side}: {name}] minus [{side.other()}: {name}] ({count} - {count})\n"
    }
  }

  expect run_command("check {released} rounded counts -t 10 --all") == CommandResult {
    stdout: "{summary}\nSubtractions ({2 * zones.size}):\n{lines}\nEvery check passes.\n",
  }
}

test "--decimals rounds the outlines, and changes nothing else" with scenarios {
  with_exported_county(() => {
    write_file(
      "first",
      (read_file("first") else panic("no first set")).replace(
        `"features"`,
        `"crs":[1.23456],"features"`,
      ),
    )
    release = "release first second counts -t 10 --keep first"
    result = run_command("{release} --decimals 2 --out out")
    expect result == CommandResult {
      stdout: """
        {county_flags}
        Suggested merges (1):
          [second: Ash + Birch], with 93 people

        With these merges, every check passes.

        Released 3 zones in the first set and 2 in the second.

        """,
    }

    write_file("rounded", drawing([
      "West: 0 0 40.13 10",
      "Central: 40.13 0 69.99 10",
      "East: 69.99 0 100 10",
    ]))
    expect_rounded(
      "out/first.geojson",
      "3 zones in the first set and 3 in the second, 123 people at 4 points, threshold 10\n",
      [("West", 43), ("Central", 50), ("East", 30)],
    )

    expect run_command("{release} --out exact") == result
    expect released_in("out") == released_in("exact").map(text => {
      text
        .replace("0.001234567", "0")
        .replace("38.333333333", "38.33")
        .replace("40.126789012", "40.13")
        .replace("69.994999999", "69.99")
        .replace("100.004", "100")
    })

    expect released_in("out")[1].contains(`"crs":[1.23456]`)

    expect run_command("{release} --decimals {each(9, 15)} --out whole") == result
    expect released_in("whole") == released_in("exact")
  })
}

test "halves are rounded away from zero, and no -0 or repeated corner is written" with scenarios {
  first = drawing(["South: -30 -5 30 4.49", "North: -30 4.49 30 15"])
  second = drawing([
    "Left: [-20.5,-0.4],[-10.5,-0.4],[-10.5,10.5],[-20.5,10.5],[-20.8,10.6],[-20.5,-0.4]",
    "Right: [-10.5,-0.4],[12.5,-0.4],[12.5,10.5],[-10.5,10.5],[-10.5,-0.4]",
  ])
  rows: List<Text> = ["-15,2,11", "-15,8,12", "5,2,13", "5,8,14"]
  with_inputs(first, second, rows, () => {
    summary = "2 zones in the first set and 2 in the second, 50 people at 4 points, threshold 10\n"
    expect run_command("release first second counts -t 10 --decimals 0 --out out")
      == CommandResult {
        stdout: "{summary}\nEvery check passes.\n\n"
          + "Released 2 zones in the first set and 2 in the second.\n",
      }

    write_file("rounded", drawing(["Left: -21 0 -11 11", "Right: -11 0 13 11"]))
    expect_rounded("out/second.geojson", summary, [("Left", 23), ("Right", 27)])
    expect released_in("out")[4].contains("[[[-21,0],[-11,0],[-11,11],[-21,11],[-21,0]]]")
  })
}

test "a merged zone's hole is rounded with the zone that fills it" with scenarios {
  (low, high) = ("10.005", "20.675")
  first = drawing(["West: 0 0 30 30", "Far: 30 0 50.5 30"])
  second = drawing([
    "North: [0,15],[{low},15],[{low},{high}],[{high},{high}],[{high},15],[30,15],[30,30],[0,30]",
    "Town: [{low},{low}],[{high},{low}],[{high},{high}],[{low},{high}]",
    "South: [0,0],[30,0],[30,15],[{high},15],[{high},{low}],[{low},{low}],[{low},15],[0,15]",
    "Shore: [30,0],[50.5,0],[50.5,30],[30,30]",
  ])
  rows: List<Text> = ["5,25,20", "15,14,12", "15,5,2", "40,15,50"]
  with_inputs(first, second, rows, () => {
    write_merges(["second,North,Ring", "second,South,Ring"])
    totals = "3 in the second, 84 people at 4 points, threshold 10\n"
    expect run_command("release first second counts -t 10 --merges ours --decimals 2 --out out")
      == CommandResult {
        stdout: "2 zones in the first set and {totals}\nEvery check passes.\n\n"
          + "Released 2 zones in the first set and 3 in the second.\n",
      }

    town = "[10.01,10.01],[20.68,10.01],[20.68,20.68],[10.01,20.68]"
    write_file("rounded", drawing([
      "Ring: 0 0 30 30 less {town}",
      "Town: {town}",
      "Shore: [30,0],[50.5,0],[50.5,30],[30,30]",
    ]))
    expect_rounded("out/second.geojson", "3 zones in the first set and {totals}", [
      ("Ring", 22),
      ("Town", 12),
      ("Shore", 50),
    ])
  })
}

test "only release takes --decimals, and only from 0 to 15" with scenarios {
  with_exported_county(() => {
    values = ["16", "-1", "2.5", "1e1", "two", "99999999999999999999"]
    var commands = values.map(n => "release first second counts -t 10 --decimals {n} --out out")
    commands.push("check first second counts -t 10 --decimals 2")
    commands.push("invent first second --spacing 5 --decimals 2")
    for command in commands {
      result = run_command(command)
      expect result.exit_code == 2 and result.stdout == "" and result.stderr.contains("--decimals")
    }

    expect files_on_disk() == ["counts", "first", "second"]
  })
}

test "with --decimals too, nothing is released while something is flagged" with scenarios {
  with_exported_county(() => {
    release = "release first second counts -t 10 --keep first --keep second --out out"
    expect run_command("{release} --decimals 6") == CommandResult {
      exit_code: 3,
      stdout: """
        {county_flags}
        Still flagged, as no merge of neighbors was found to help (2):
          3 people in [first: West] minus [second: Ash] (43 - 40)
          3 people in [second: Birch] minus [first: Central] (53 - 50)

        Nothing was released.

        """,
    }

    expect files_on_disk() == ["counts", "first", "second"]
  })
}

test "rounding may move people across a border only if it was merged away" with scenarios {
  with_exported_county(() => {
    write_counts(["20,5,40", "38.2,5,1", "39,5,3", "40.1,5,2", "50,5,50", "85,5,30"])
    release = "release first second counts -t 10 --decimals 0 --out out"
    expect run_command("{release} --keep first") == refused(
      "can't round to --decimals 0: in the first set, zone West would lose the people on line 5 of the counts"
    )
    expect files_on_disk() == ["counts", "first", "second"]

    write_merges(["first,West,Both", "first,Central,Both", "second,Ash,Two", "second,Birch,Two"])
    expect run_command("{release} --merges ours").exit_code == 0
  })
}

test "an atoll or a moat isn't rounded away, but may be broken" with scenarios {
  atoll = drawing(["Reef: 0 0 10 10 and 30 0 40 10 less 30.1 0.1 39.9 9.9"])
  with_inputs(atoll, drawing(["Ash: 0 0 10 10"]), ["1,1,30"], () => {
    release = "release first second counts -t 10 --decimals 0 --out out"
    refusal = "can't round to --decimals 0: in the first set, zone"
    expect run_command(release) == refused("{refusal} Reef would lose an islet")

    write_file("first", drawing(["Castle: 0 0 10 10 less 4 4 6 6 and 4.1 4.1 5.9 5.9"]))
    expect run_command(release) == refused("{refusal} Castle would lose a lake")
    expect files_on_disk() == ["counts", "first", "second"]

    write_file("first", drawing(["Reef: 0 0 10 10 and 30 0 40 10 less 30.1 0.1 38 9.9"]))
    expect run_command(release) == CommandResult {
      stdout: """
        1 zone in the first set and 1 in the second, 30 people at 1 point, threshold 10

        Every check passes.

        Released 1 zone in the first set and 1 in the second.

        """,
    }

    expect released_in("out")[1].contains("[[[38,0],[40,0],[40,10],[38,10],[38,0]]]")
  })
}

test "a gap that two zones surround is a lake, but an open strait may close" with scenarios {
  east = "East: 5 0 10 10"
  with_lake = drawing(["West: [0,0],[5,0],[4.8,4],[5,10],[0,10],[0,0]", east])
  with_inputs(with_lake, drawing(["Ash: 0 0 10 10"]), ["2,5,20", "8,5,30"], () => {
    release = "release first second counts -t 10 --decimals 0 --out out"
    expect run_command(release)
      == refused("can't round to --decimals 0: in the first set, zone West would lose a lake")
    expect files_on_disk() == ["counts", "first", "second"]

    write_file("first", drawing(["West: [0,0],[5,0],[4.8,10],[0,10],[0,0]", east]))
    expect run_command(release) == CommandResult {
      stdout: """
        2 zones in the first set and 1 in the second, 50 people at 2 points, threshold 10

        Every check passes.

        Released 2 zones in the first set and 1 in the second.

        """,
    }
  })
}
