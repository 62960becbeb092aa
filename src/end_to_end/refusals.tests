// Files and options that can't be used.
import server/scenarios { run_command, write_file }
import ../drawings { drawing }
import ../main { expect_check, files_on_disk, refused, with_inputs, with_three_wards, with_town }

test "input that can't be counted once in each set is refused" with scenarios {
  with_town(() => {
    write_file("narrow", drawing(["Ash: 0 0 1 1"]))
    expect run_command("check first narrow counts -t 5") == refused(
      "in the counts: line 5: (1.5, 0.5) has people, but is in no zone of the second set"
    )
    expect run_command("check narrow first counts -t 5")
      == refused("in the counts: line 5: (1.5, 0.5) has people, but is in no zone of the first set")

    write_file("overlapping", drawing(["Ash: 0 0 1.01 1", "Birch: 1 0 2 1"]))
    expect run_command("check first overlapping counts -t 5")
      == refused("in the second set: zones Ash and Birch overlap, near (1, 0)")

    write_file("twice", "x,y,count\n1,0.5,3\n1.0,0.50,3\n")
    expect run_command("check first second twice -t 5")
      == refused("in the counts: line 3: (1, 0.5) is already on line 2")
  })
}

test "a point outside a set is refused only if it has people" with scenarios {
  (first, second) = (drawing(["West: 0 0 30 10"]), drawing(["Ash: 0 0 10 10"]))
  expect_check(
    first,
    second,
    ["5,5,20", "15,5,0", "25,5,1"],
    "-t 10",
    refused("in the counts: line 4: (25, 5) has people, but is in no zone of the second set"),
  )
}

test "a zone that makes no sense is refused by name" with scenarios {
  with_town(() => {
    write_file("bow", drawing(["Bow: [0,0],[6,6],[6,0],[0,2]"]))
    expect run_command("check bow second counts -t 5") == refused(
      "in the first set: zone Bow crosses itself, covers itself or has a stray hole, near (1.5, 1.5)"
    )

    write_file("line", drawing(["Line: [0,0],[1,1],[2,2]"]))
    expect run_command("check first line counts -t 5")
      == refused("in the second set: zone Line has a ring that crosses itself or has no area")
  })
}

test "a long overlap or crossing is reported where it is" with scenarios {
  first = drawing([
    "South: [0,0],[995,0],[995,11],[0,0]",
    "North: [0,10],[995,10],[995,20],[0,20],[0,10]",
  ])
  with_inputs(first, drawing(["Ash: 0 0 995 20"]), ["500,15,30"], () => {
    expect run_command("check first second counts -t 10")
      == refused("in the first set: zones South and North overlap, near (905, 10)")

    // Its larger loop is in the west, or in the east, or it crosses at one of its corners.
    (corners, place) = each(
      ("[0,0],[995,11],[995,10],[0,10]", "(905, 10)"),
      ("[995,0],[0,11],[0,10],[995,10]", "(90, 10)"),
      ("[995,0],[90,10],[0,11],[0,10],[995,10]", "(90, 10)"),
    )
    write_file("first", drawing(["Bow: {corners}"]))
    expect run_command("check first second counts -t 10") == refused(
      "in the first set: zone Bow crosses itself, covers itself or has a stray hole, near {place}"
    )
  })
}

test "files and options that can't be used are refused" with scenarios {
  with_town(() => {
    expect run_command("check first missing counts -t 5")
      == refused("missing: no such file or folder")
    write_file("short", "x,y\n")
    expect run_command("check first second short -t 5")
      == refused("short: the header has no column count")
    write_file("fine", "x,y,count\n1e-37,0,1\n")
    expect run_command("check first second fine -t 5") == refused(
      "in the first set: 1 needs more than 37 digits beside another coordinate's 37 decimal places"
    )
    expect run_command("check counts second counts -t 5").exit_code == 2
    expect run_command("check first second counts -t 0").exit_code == 2
    expect run_command("check first second counts").exit_code == 2
    expect run_command("check first second counts -t 5 --name a --name b --name c")
      == refused("--name: can only be given once for each set (see --help)")
  })
}

test "a malformed CSV file is refused by its path" with scenarios {
  with_town(() => {
    write_file("twins", "x,X\n")
    expect run_command("check first second {each("twins", "counts --merges twins")} -t 5")
      == refused("twins: two columns have the same name, on line 1")
  })
}

test "a second merges file or threshold is refused" with scenarios {
  with_three_wards(() => {
    write_file("wards", "set,zone,merged\nfirst,West,Inner\nfirst,Central,Inner\n")
    write_file("districts", "set,zone,merged\nsecond,Birch,Wood\nsecond,Cedar,Wood\n")
    expect run_command(
      "release first second counts -t 10 --merges wards --merges districts --out out"
    ) == refused("--merges was given twice (see --help)")
    expect files_on_disk() == ["counts", "districts", "first", "second", "wards"]

    expect run_command("check first second counts -t 25 --threshold 10")
      == refused("--threshold was given twice (see --help)")
  })
}

// It goes by the help, so an option that's added later is tried too.
test "any option that takes a value is refused a second, unless the help says that it repeats"
    with scenarios {
  (command, operands, required) = each(
    ("check", "first second counts", ["--threshold"][..]),
    ("release", "first second counts", ["--threshold", "--out"][..]),
    ("invent", "first second", ["--spacing"][..]),
  )
  with_three_wards(() => {
    write_file("1", "set,zone,merged\n")
    write_file("2", "set,zone,merged\n")
    var tried = 0
    for line in run_command("{command} --help").stdout.lines() {
      if not line.starts_with("  -") or line.contains("(can be repeated)") { continue }
      usage = line.trim().cut_text("  ").0.words().map(word => word.trim_suffix(","))
      names = usage.filter(word => word.starts_with("-"))
      if names.size == usage.size { continue }

      long = names[names.size - 1]
      others = required.filter(other => other != long).map(other => " {other} 7").join("")
      for first in names {
        for second in names {
          for twice in ["{first} 1 {second} 2", "{first} 1 {second} 1", "{first} 1 {long}=2"] {
            expect run_command("{command} {twice} {operands}{others}")
              == refused("{long} was given twice (see --help)")
          }
        }
      }

      tried += 1
    }

    expect tried >= 2
    expect files_on_disk() == ["1", "2", "counts", "first", "second"]
  })
}

test "--all and --keep may be repeated, which changes nothing" with scenarios {
  with_town(() => {
    expect run_command("check first second counts -t 4 --all --all --keep first --keep first")
      == run_command("check first second counts -t 4 --all --keep first")
  })
}
