// What `release` writes, and that it writes all of it or nothing.
import server/scenarios { CommandResult, read_file, run_command, write_file }
import ../drawings { drawing, with_properties }
import ../main {
  county_flags, county_rows, files_on_disk, refused, released_in, released_names, with_county,
  with_inputs, write_merges,
}

test "a release has the merged zones, passes, and is made again from its merges" with scenarios {
  with_county(() => {
    expect run_command("release first second counts -t 10 --keep first --out out")
      == CommandResult {
        stdout: """
          {county_flags}
          Suggested merges (1):
            [second: Ash + Birch], with 93 people

          With these merges, every check passes.

          Released 3 zones in the first set and 2 in the second.

          """,
      }

    expect files_on_disk()
      == ["counts", "first"] + released_names.map(name => "out/{name}") + ["second"]
    expect read_file("out/first.csv") == "name,count\nWest,43\nCentral,50\nEast,30\n"
    expect read_file("out/second.csv") == "name,count\nAsh + Birch,93\nCedar,30\n"
    expect read_file("out/merges.csv")
      == "set,zone,merged\nsecond,Ash,Ash + Birch\nsecond,Birch,Ash + Birch\n"

    summary = "3 zones in the first set and 2 in the second, 123 people at 4 points, threshold 10"
    expect run_command("check out/first.geojson out/second.geojson counts -t 10 --all")
      == CommandResult {
        stdout: """
          {summary}

          Subtractions (4):
            0 people in [first: West + Central] minus [second: Ash + Birch] (93 - 93)
            0 people in [first: East] minus [second: Cedar] (30 - 30)
            0 people in [second: Ash + Birch] minus [first: West + Central] (93 - 93)
            0 people in [second: Cedar] minus [first: East] (30 - 30)

          Every check passes.

          """,
      }

    expect run_command(
      "release first second counts -t 10 --keep first --merges out/merges.csv --out again"
    )
      == CommandResult {
        stdout: """
          {summary}

          Every check passes.

          Released 3 zones in the first set and 2 in the second.

          """,
      }

    expect released_in("again") == released_in("out")
  })
}

test "a suggestion merges the board's zone further, and its hole stays a hole" with scenarios {
  far = "50.000000000000000002"
  first = drawing(["West: 0 0 29.25 30", "Far: 29.25 0 {far} 30"])
  second = drawing([
    "North: [0,15],[10,15],[10,20],[20,20],[20,15],[30,15],[30,30],[0,30],[0,15]",
    "Town: [10,10],[20,10],[20,20],[10,20],[10,10]",
    "South: [0,0],[30,0],[30,15],[20,15],[20,10],[10,10],[10,15],[0,15],[0,0]",
    "Shore: [30,0],[{far},0],[{far},30],[30,30],[30,0]",
  ])
  rows: List<Text> = [
    "5,15,20", "10,15,11", "15,15,12", "20,15,14", "15,5,2", "29.5,5,4",
    "50.000000000000000001,15,50",
  ]
  with_inputs(first, second, rows, () => {
    write_merges([`second,South,"Ring, outer"`, `second,North,"Ring, outer"`])
    expect run_command("release first second counts -t 10 --keep first --merges ours --out out")
      == CommandResult {
        stdout: """
          2 zones in the first set and 3 in the second, 113 people at 7 points, threshold 10

          Flagged (2):
            4 people in [first: Far] minus [second: Shore] (54 - 50)
            4 people in [second: Ring, outer + Town] minus [first: West] (63 - 59)

          Suggested merges (1):
            [second: Ring, outer + Shore], with 90 people

          With these merges, every check passes.

          Released 2 zones in the first set and 2 in the second.

          """,
      }

    expect read_file("out/merges.csv") == """
      set,zone,merged
      second,North,"Ring, outer + Shore"
      second,South,"Ring, outer + Shore"
      second,Shore,"Ring, outer + Shore"

      """
    expect read_file("out/second.geojson") is some(text)
      and text.contains(
        `"Polygon","coordinates":[[[0,0],[30,0],[FAR,0],[FAR,30],[30,30],[0,30],[0,15],[0,0]],`.replace(
          "FAR",
          far,
        ) + "[[20,10],[10,10],[10,15],[10,20],[20,20],[20,15],[20,10]]]"
      )
    expect run_command("check out/first.geojson out/second.geojson counts -t 10 --all")
      == CommandResult {
        stdout: """
          2 zones in the first set and 2 in the second, 113 people at 7 points, threshold 10

          Subtractions (4):
            36 people in [first: West] minus [second: Town] (59 - 23)
            0 people in [first: West + Far] minus [second: Ring, outer + Shore + Town] (113 - 113)
            36 people in [second: Ring, outer + Shore] minus [first: Far] (90 - 54)
            0 people in [second: Ring, outer + Shore + Town] minus [first: West + Far] (113 - 113)

          Every check passes.

          """,
      }
  })
}

test "each set keeps its crs, its odd names and its empty zones, and nothing else" with scenarios {
  first = drawing(["All: 0 0 100 10"]).replace(`"features"`, `"crs":[1],"pop":3,"features"`)
  var second =
    drawing(["Ash: 0 0 38 10", "Birch: 38 0 40 10", "Cedar: 40 0 100 10", "Sea: 0 10 9 20"])
  second = with_properties(second, "Ash", `"pop":40,"name":" \"A\",\n"`)
  second = with_properties(second, "Birch", `"pop":3`)
  with_inputs(first, second, county_rows, () => {
    expect run_command("release first second counts -t 10 --out out").stdout
      .ends_with("\n\nReleased 1 zone in the first set and 3 in the second.\n")
    expect read_file("out/second.csv") == "name,count\n\" \"\"A\"\",\n + #2\",43\nCedar,80\nSea,0\n"
    expect released_in("out").map(text => text.contains(`"crs":[1]`))
      == [false, true, false, false, false]
    expect not released_in("out").any(text => text.contains("pop"))

    expect run_command(
      "release first second counts -t 10 --merges out/merges.csv --out again"
    ).exit_code == 0
    expect released_in("again") == released_in("out")
  })
}

test "nothing is released while something is flagged" with scenarios {
  with_county(() => {
    expect run_command("release first second counts -t 10 --keep first --keep second --out out")
      == CommandResult {
        exit_code: 3,
        stdout: """
          {county_flags}
          Still flagged, as no merge of neighbors was found to help (2):
            3 people in [first: West] minus [second: Ash] (43 - 40)
            3 people in [second: Birch] minus [first: Central] (53 - 50)

          Nothing was released.

          """,
      }

    expect files_on_disk() == ["counts", "first", "second"]
  })
}

test "a folder that exists is refused, and left as it is" with scenarios {
  options = each("", " --keep first --keep second")
  with_county(() => {
    write_file("published/first.csv", "name,count\nWest,41\n")
    for out in ["published", "counts"] {
      expect run_command("release first second counts -t 10 --out {out}{options}")
        == refused("{out}: already exists")
    }

    expect files_on_disk() == ["counts", "first", "published/first.csv", "second"]
    expect read_file("published/first.csv") == "name,count\nWest,41\n"
  })
}

test "a failure to write leaves nothing, and never says Released" with scenarios {
  fault: scenarios.DiskFault = each(:full, :error, :error_after(1), :error_after(3))
  with_county(() => {
    scenarios.set_disk_fault(fault)
    result = run_command("release first second counts -t 10 --out out")
    expect result.exit_code == 2 and result.stderr.starts_with("sliver: couldn't write out: ")
    expect result.stdout == run_command("check first second counts -t 10").stdout
    expect files_on_disk() == ["counts", "first", "second"]
  })
}

test "a release that's interrupted as it's written leaves nothing" with scenarios {
  with_county(() => {
    scenarios.set_disk_fault(:slow(100ms))
    running = scenarios.start_command("release first second counts -t 10 --out out")
    scenarios.wait(150ms)
    running.signal(each(:int, :term, :hup))
    expect running.wait_for_exit(10s) is some(code) and code != 0
    expect files_on_disk() == ["counts", "first", "second"]
    expect not running.stdout().contains("Released")
  })
}

test "a release is whole or missing after a kill, a power loss or a failing disk" with scenarios {
  set_time_limit(120s)
  with_county(() => scenarios.check_all_or_nothing("release first second counts -t 10 --out out"))
}

test "of two releases to one folder, just one is made" with scenarios {
  with_county(() => {
    scenarios.check_concurrent(
      "release first second counts -t 10 --keep first --out out",
      "release first second counts -t 10 --keep second --out out",
    )
  })
}
