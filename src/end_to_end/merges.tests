// The board's own merges, from --merges.
import server/scenarios { run_command, write_file }
import ../drawings { drawing }
import ../main { refused, with_inputs, with_town, write_counts, write_merges }

// Four squares, of which NW is small, under one zone.
fn with_quarters(scene: fn()) {
  first = drawing(["All: 0 0 20 20"])
  second = drawing(["NW: 0 10 10 20", "NE: 10 10 20 20", "SW: 0 0 10 10", "SE: 10 0 20 10"])
  rows: List<Text> = ["5,5,20", "15,5,20", "5,15,3", "15,15,20"]
  with_inputs(first, second, rows, scene)
}

test "the board's merges give the report of a file that held the merged zones" with scenarios {
  options = each("-t 10", "-t 30 --all", "-t 30 --keep first", "-t 100")
  with_quarters(() => {
    write_merges(["second,SW,West", "second,NW,West"])
    write_file("redrawn", drawing(["West: 0 0 10 20", "NE: 10 10 20 20", "SE: 10 0 20 10"]))
    result = run_command("check first second counts {options} --merges ours")
    expect result.stdout.starts_with("1 zone in the first set and 3 in the second")
    expect result == run_command("check first redrawn counts {options}")
  })
}

test "a merges file with just its header changes nothing" with scenarios {
  with_quarters(() => {
    write_merges([])
    expect run_command("check first second counts -t 10 --keep second --merges ours")
      == run_command("check first second counts -t 10 --keep second")
  })
}

test "the board may merge empty zones, in both sets, and reuse a part's name" with scenarios {
  with_town(() => {
    write_counts(["1.5,0.5,40"])
    write_file(
      "ours",
      """
        Merged, Zone ,note,set
        Ash,Ash,,second
        Ash,West,,first
        Ash,Birch,both are empty,second
        Ash,East,,first
        """,
    )
    expect run_command("check first second counts -t 5 --all --merges ours").stdout
      .contains("0 people in [first: Ash] minus [second: Ash + Cedar] (40 - 40)")
  })
}

test "a merges file is refused with the set or zone at fault" with scenarios {
  cases: List<(List<Text>, Text)> = [
    (["third,NW,N"], `line 2: the set must be first or second, not "third"`),
    (["second,NW,N", "second,All,N"], `line 3: the second set has no zone "All"`),
    (["second,NW,N", "second, NE,N"], `line 3: the second set has no zone " NE"`),
    (["second,NW,N", "second,NE,N", "second,NW,N"], "line 4: zone NW is already on line 2"),
    (["second,NW,N", "second,NE,N", "second,NW,W"], "line 4: zone NW is already on line 2"),
    (["second,NW,", "second,NE,"], "line 2: merged is blank for zone NW"),
    (["second,NW,\t ", "second,NE,\t "], "line 2: merged is blank for zone NW"),
    (["second,NW,N", "first,All,N"], "line 3: merged zone N has only one part, All"),
    (
      ["second,NW,Diagonal", "second,SE,Diagonal"],
      "line 3: in merged zone Diagonal, no lengths of border connect SE to NW",
    ),
    (
      ["second,NW,A", "second,NE,B", "second,SW,B", "second,SE,A"],
      "line 5: in merged zone A, no lengths of border connect SE to NW",
    ),
    (["second,NW,SE", "second,NE,SE"], "two zones of the second set would be named SE"),
  ]
  with_quarters(() => {
    for (rows, message) in cases {
      write_merges(rows)
      expect run_command("check first second counts -t 10 --merges ours")
        == refused("ours: {message}")
    }

    write_merges(["second,NW,North", "second,NE,North"])
    expect run_command("check first second counts -t 10 --merges ours --keep second")
      == refused("ours: line 2: merged zone North is in the second set, which is kept")

    write_file("ours", each("", "zone,merged\n"))
    expect run_command("check first second counts -t 10 --merges ours")
      == refused("ours: the header has no column set")
  })
}
