// What `check` reports, and how it exits.
import server/scenarios { CommandResult, run_command, write_file }
import ../census { Side }
import ../drawings { drawing }
import ../main { expect_check, with_inputs, with_town, write_counts }

const town_summary = "2 zones in the first set and 3 in the second, 93 people at 5 points"

test "a sliver is flagged from both sides, and merged away" with scenarios {
  with_town(() => {
    expect run_command("check first second counts -t 4") == CommandResult {
      exit_code: 1,
      stdout: """
        {town_summary}, threshold 4

        Flagged (2):
          3 people in [first: West] minus [second: Ash + Birch] (53 - 50)
          3 people in [second: Cedar] minus [first: East] (43 - 40)

        Suggested merges (1):
          [second: Birch + Cedar], with 63 people

        With these merges, every check passes.

        """,
    }
  })
}

test "--keep leaves a set as it is" with scenarios {
  with_town(() => {
    expect run_command("check first second counts -t 4 --keep second").stdout
      .contains("Suggested merges (1):\n  [first: West + East], with 93 people\n")
  })
}

test "nothing is merged if both sets are kept" with scenarios {
  with_town(() => {
    result = run_command("check first second counts -t 4 --keep first --keep second")
    expect not result.stdout.contains("Suggested merges")
    expect result.stdout.contains("Still flagged, as no merge of neighbors was found to help (2)")
    expect result.exit_code == 3
  })
}

test "no set that --keep names is merged, and any other may be" (kept: List<Side>) with scenarios {
  with_town(() => {
    options = kept.map(side => " --keep {side}").join("")
    result = run_command("check first second counts -t 4{options}")
    merges = result.stdout.lines().filter(line => line.starts_with("  ["))
    for side in kept {
      expect not merges.any(line => line.starts_with("  [{side}:"))
    }

    expect result.exit_code == if Side.all.all(side => kept.has(side)) { 3 } else { 1 }
  })
}

test "what merging can't mend is reported, with its own exit code" with scenarios {
  first = drawing(["Ness: 0 0 1 1", "Holm: 1 0 2 1", "Main: 3 0 4 1"])
  second = drawing(["County: 0 0 4 1"])
  rows: List<Text> = ["0.5,0.5,1", "1.5,0.5,2", "3.5,0.5,40"]
  expect_check(first, second, rows, "-t 5", CommandResult {
    exit_code: 3,
    stdout: """
      3 zones in the first set and 1 in the second, 43 people at 3 points, threshold 5

      Flagged (2):
        1 person in [first: Ness], with nothing subtracted
        2 people in [first: Holm], with nothing subtracted

      Suggested merges (1):
        [first: Ness + Holm], with 3 people

      Still flagged, as no merge of neighbors was found to help (1):
        3 people in [first: (Ness + Holm)], with nothing subtracted

      """,
  })
}

test "zones that meet only at a corner aren't merged, and nothing is said to pass" with scenarios {
  first = drawing(["Ness: [0,0],[1,0],[1,1],[0,1]", "Holm: [1,1],[2,1],[2,2],[1,2]"])
  second = drawing(["County: [0,0],[2,0],[2,2],[0,2]"])
  rows: List<Text> = ["0.5,0.5,2", "1.5,1.5,40"]
  expect_check(first, second, rows, "-t 5", CommandResult {
    exit_code: 3,
    stdout: """
      2 zones in the first set and 1 in the second, 42 people at 2 points, threshold 5

      Flagged (1):
        2 people in [first: Ness], with nothing subtracted

      Still flagged, as no merge of neighbors was found to help (1):
        2 people in [first: Ness], with nothing subtracted

      """,
  })
}

test "a merge that only raises a count is suggested, if the rest is across a corner"
    with scenarios {
  first = drawing(["Ness: 0 0 10 10", "Holm: 10 0 20 10", "Main: 20 10 30 20"])
  second = drawing(["County: 0 0 30 20"])
  expect_check(first, second, ["5,5,4", "15,5,5", "25,15,40"], "-t 10", CommandResult {
    exit_code: 3,
    stdout: """
      3 zones in the first set and 1 in the second, 49 people at 3 points, threshold 10

      Flagged (2):
        4 people in [first: Ness], with nothing subtracted
        5 people in [first: Holm], with nothing subtracted

      Suggested merges (1):
        [first: Ness + Holm], with 9 people

      Still flagged, as no merge of neighbors was found to help (1):
        9 people in [first: (Ness + Holm)], with nothing subtracted

      """,
  })
}

test "people where the sets only touch count in both, and can be left over" with scenarios {
  first = drawing(["West: 0 0 1 1"])
  second = drawing(["Ash: 0 0 0.5 1", "Birch: 1 0 2 1"])
  rows: List<Text> = ["1,0.5,3", "0.25,0.5,30"]
  with_inputs(first, second, rows, () => {
    expect run_command("check first second counts -t 5").stdout.contains("""
      Flagged (2):
        3 people in [first: West] minus [second: Ash] (33 - 30)
        3 people in [second: Birch], with nothing subtracted
      """)
  })
}

test "the largest total is counted exactly, through a merge" with scenarios {
  with_town(() => {
    write_counts(["0.75,0.5,72057594037927933", "0.95,0.5,3"])
    result = run_command("check first second counts -t 5")
    expect result.exit_code == 1
    expect result.stdout.contains("[second: Birch + Cedar], with 72,057,594,037,927,936 people\n")
  })
}

test "a remainder at the threshold passes, and --all lists it" with scenarios {
  with_town(() => {
    expect run_command("check first second counts --threshold 3 --all") == CommandResult {
      stdout: """
        {town_summary}, threshold 3

        Subtractions (4):
          3 people in [first: West] minus [second: Ash + Birch] (53 - 50)
          0 people in [first: West + East] minus [second: Ash + Birch + Cedar] (93 - 93)
          0 people in [second: Ash + Birch + Cedar] minus [first: West + East] (93 - 93)
          3 people in [second: Cedar] minus [first: East] (43 - 40)

        Every check passes.

        """,
    }
  })
}

test "points on borders and corners count once in each set" with scenarios {
  with_town(() => {
    // Nothing is north of (1, 1), so turning counterclockwise from east, it comes to West first.
    write_counts(["0,0,1000", "0.5,1,200", "0.9,0.5,30", "1,1,4", "2,1,50000"])
    listing = run_command("check first second counts -t 1 --all").stdout
    expect listing.contains(
      "34 people in [first: West] minus [second: Ash + Birch] (1,234 - 1,200)"
    )
    expect listing.contains("[second: Ash + Birch + Cedar] (51,234 - 51,234)")
  })
}

test "a zone that sticks out by less than a float can tell isn't inside" with scenarios {
  with_town(() => {
    write_file("second", drawing(["Ash: -1e-30 0 0.9 1", "Cedar: 0.9 0 2 1"]))
    expect not run_command("check first second counts -t 1 --all").stdout
      .contains("minus [second: Ash")
  })
}
