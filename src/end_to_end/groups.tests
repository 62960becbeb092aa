// The lines for groups that are larger than a cover, or that fit only where people live.
import server/scenarios { CommandResult }
import ../drawings { drawing }
import ../main { expect_check }

test "three zones minus three others is flagged, and merged away" with scenarios {
  first = drawing([
    "A: 0 0 20 10", "B: 20 0 40 10", "C: 40 0 60 10", "D: 60 0 80 10", "E: 80 0 100 10",
    "F: 100 0 120 10",
  ])
  second = drawing([
    "P: 0 0 10 10", "Q: 10 0 30 10", "R: 30 0 58 10", "S: 58 0 90 10", "T: 90 0 110 10",
    "U: 110 0 120 10",
  ])
  rows: List<Text> = [
    "5,5,20", "15,5,20", "25,5,20", "35,5,20", "50,5,20", "59,5,3", "70,5,20", "85,5,20", "95,5,20",
    "105,5,20", "115,5,20",
  ]
  expect_check(first, second, rows, "-t 10 --keep first", CommandResult {
    exit_code: 1,
    stdout: """
      6 zones in the first set and 6 in the second, 203 people at 11 points, threshold 10

      Flagged (1):
        3 people in [first: A + B + C] minus [second: P + Q + R] (103 - 100)

      Suggested merges (1):
        [second: R + S], with 83 people

      With these merges, every check passes.

      """,
  })
}

test "a sliver of two pieces gets one line, from the side with fewer zones" with scenarios {
  first = drawing([
    "A: 0 0 20 20", "B: 20 0 40 20", "C: 40 0 60 10", "G: 40 10 60 20", "D: 60 0 80 20",
    "E: 80 0 100 20", "F: 100 0 120 20",
  ])
  second = drawing([
    "P: 0 0 10 20", "Q: 10 0 30 20", "R: 30 0 58 20", "S: 58 0 90 20", "T: 90 0 110 20",
    "U: 110 0 120 20",
  ])
  rows: List<Text> = [
    "5,5,20", "15,5,20", "25,5,20", "35,5,20", "50,5,20", "59,5,4", "70,5,20", "85,5,20", "95,5,20",
    "105,5,20", "115,5,20", "50,15,20", "59,15,5",
  ]
  expect_check(first, second, rows, "-t 10 --keep first --keep second", CommandResult {
    exit_code: 3,
    stdout: """
      7 zones in the first set and 6 in the second, 229 people at 13 points, threshold 10

      Flagged (1):
        9 people in [second: S + T + U] minus [first: D + E + F] (109 - 100)

      Still flagged, as no merge of neighbors was found to help (1):
        9 people in [second: S + T + U] minus [first: D + E + F] (109 - 100)

      """,
  })
}

test "small pieces pass if every remainder that holds them reaches the threshold" with scenarios {
  first = drawing([
    "A: 0 0 20 20", "B: 20 0 40 20", "C: 40 0 60 10", "G: 40 10 60 20", "D: 60 0 80 20",
    "E: 80 0 100 20", "F: 100 0 120 20",
  ])
  second = drawing([
    "P: 0 0 10 20", "Q: 10 0 30 20", "R: 30 0 58 20", "S: 58 0 90 20", "T: 90 0 110 20",
    "U: 110 0 120 20",
  ])
  rows: List<Text> = [
    "5,5,20", "15,5,20", "25,5,20", "35,5,20", "50,5,20", "59,5,4", "70,5,20", "85,5,20", "95,5,20",
    "105,5,20", "115,5,20", "50,15,20", "59,15,6",
  ]
  expect_check(first, second, rows, "-t 10", CommandResult {
    stdout: """
      7 zones in the first set and 6 in the second, 230 people at 13 points, threshold 10

      Every check passes.

      """,
  })
}

test "larger groups are listed last, each with the fewest people that hold its piece"
    with scenarios {
  first = drawing([
    "A: 0 0 20 10", "B: 20 0 40 10", "C: 40 0 60 10", "D: 60 0 80 10", "E: 80 0 100 10",
    "F: 100 0 120 10", "G: 120 0 140 10", "H: 140 0 160 10",
  ])
  second = drawing([
    "P: 0 0 10 10", "Q: 10 0 30 10", "R: 30 0 50 10", "S: 50 0 70 10", "T: 70 0 90 10",
    "U: 90 0 110 10", "V: 110 0 130 10", "W: 130 0 160 10",
  ])
  rows: List<Text> = [
    "5,5,20", "15,5,20", "25,5,20", "35,5,20", "45,5,20", "55,5,7", "65,5,20", "75,5,20", "85,5,20",
    "95,5,2", "105,5,20", "115,5,20", "125,5,20", "135,5,20", "150,5,4",
  ]
  expect_check(first, second, rows, "-t 10 --keep first --keep second", CommandResult {
    exit_code: 3,
    stdout: """
      8 zones in the first set and 8 in the second, 253 people at 15 points, threshold 10

      Flagged (3):
        4 people in [first: H], with nothing subtracted
        7 people in [first: A + B + C] minus [second: P + Q + R] (107 - 100)
        2 people in [second: U + V + W] minus [first: F + G + H] (86 - 84)

      Still flagged, as no merge of neighbors was found to help (3):
        4 people in [first: H], with nothing subtracted
        7 people in [first: A + B + C] minus [second: P + Q + R] (107 - 100)
        2 people in [second: U + V + W] minus [first: F + G + H] (86 - 84)

      """,
  })
}

test "a zone that sticks out only where nobody lives is subtracted" with scenarios {
  first = drawing(["West: 0 0 40 10", "East: 40 0 80.000001 10"])
  second = drawing(["Ash: -0.000001 0 38 10", "Birch: 38 0 80 10"])
  rows: List<Text> = ["20,5,40", "39,5,3", "60,5,50"]
  expect_check(first, second, rows, "-t 10 --keep first", CommandResult {
    exit_code: 1,
    stdout: """
      2 zones in the first set and 2 in the second, 93 people at 3 points, threshold 10

      Flagged (1):
        3 people in [first: West] minus [second: Ash] (43 - 40), ignoring empty land

      Suggested merges (1):
        [second: Ash + Birch], with 93 people

      With these merges, every check passes.

      """,
  })
}

test "an empty zone isn't named in such a line, but may link the parts of a merge" with scenarios {
  first = drawing(["West: 0 0 40 10", "East: 40 0 81 10"])
  second = drawing(["Ash: -1 0 30 10", "Park: 30 0 38 10", "Birch: 38 0 80 10"])
  rows: List<Text> = ["20,5,40", "35,5,0", "39,5,3", "60,5,50"]
  expect_check(first, second, rows, "-t 10 --keep first", CommandResult {
    exit_code: 1,
    stdout: """
      2 zones in the first set and 3 in the second, 93 people at 4 points, threshold 10

      Flagged (1):
        3 people in [first: West] minus [second: Ash] (43 - 40), ignoring empty land

      Suggested merges (1):
        [second: Ash + Park + Birch], with 93 people

      With these merges, every check passes.

      """,
  })
}

test "a piece that's in one line doesn't get another, though it's in other remainders"
    with scenarios {
  first =
    drawing(["North: 0 10 30 21", "Harbor: 0 -1 10 10", "South: 10 -1 30 10", "East: 30 -1 61 21"])
  second = drawing(["Ash: -1 11 20 20", "Birch: -1 0 20 11", "Cedar: 20 0 60 20"])
  rows: List<Text> = ["10,15,40", "10,10.5,5", "5,5,12", "15,5,18", "25,15,2", "45,10,50"]
  expect_check(first, second, rows, "-t 10 --keep first --keep second", CommandResult {
    exit_code: 3,
    stdout: """
      4 zones in the first set and 3 in the second, 127 people at 6 points, threshold 10

      Flagged (2):
        5 people in [second: Birch] minus [first: Harbor + South] (35 - 30), ignoring empty land
        2 people in [second: Cedar] minus [first: East] (52 - 50), ignoring empty land

      Still flagged, as no merge of neighbors was found to help (2):
        5 people in [second: Birch] minus [first: Harbor + South] (35 - 30), ignoring empty land
        2 people in [second: Cedar] minus [first: East] (52 - 50), ignoring empty land

      """,
  })
}

test "a sliver that a gap cuts off stays flagged, and isn't merged with empty land" with scenarios {
  first = drawing(["West: 0 0 40 10", "East: 40 0 81 10"])
  second = drawing(["Park: -10 0 0 10", "Ash: 0 0 30 10", "Birch: 38 0 80 10"])
  rows: List<Text> = ["20,5,40", "39,5,3", "60,5,50"]
  expect_check(first, second, rows, "-t 10 --keep first", CommandResult {
    exit_code: 3,
    stdout: """
      2 zones in the first set and 3 in the second, 93 people at 3 points, threshold 10

      Flagged (1):
        3 people in [first: West] minus [second: Ash] (43 - 40)

      Still flagged, as no merge of neighbors was found to help (1):
        3 people in [first: West] minus [second: Ash] (43 - 40)

      """,
  })
}
