// The counts that `invent` makes up.
import server/scenarios { CommandResult, run_command, write_file }
import ../drawings { drawing }
import ../main { refused, with_inputs, with_town }

test "invent covers the land that both sets cover, and nothing else" with scenarios {
  isles = drawing(["Ness: -0.9 0 0.1 1", "Holm: 1.4 0 3 1"])
  with_inputs(isles, drawing(["County: -0.8 0 2 1"]), [], () => {
    expect run_command("invent first second --spacing 0.75 --most 0") == CommandResult {
      stdout: "x,y,count\n-0.75,0,0\n-0.75,0.75,0\n0,0,0\n0,0.75,0\n1.5,0,0\n1.5,0.75,0\n",
    }

    expect run_command("invent first second --spacing 0") == refused("--spacing must be above 0")
    expect run_command("invent first second --spacing 1km") == refused("--spacing isn't a number")
  })
}

test "invent puts points on the rim too, at multiples of the spacing" with scenarios {
  with_inputs(
    drawing(["Town: 0 0 10 5"]),
    drawing(["Ness: -1 1 3 9", "Holm: 7 1 12 9"]),
    [],
    () => {
      expect run_command("invent first second --spacing 2.5 --most 0") == CommandResult {
        stdout: "x,y,count\n0,2.5,0\n0,5,0\n2.5,2.5,0\n2.5,5,0\n7.5,2.5,0\n7.5,5,0\n10,2.5,0\n10,5,0\n",
      }
    },
  )
}

test "invented counts repeat for a seed, and can be checked" with scenarios {
  with_town(() => {
    invented = run_command("invent first second --spacing 0.1 --most 2").stdout
    expect Set.of(invented.lines()[1..].map(row => row.last_bytes(2)))
      == Set.of([",0"[..], ",1", ",2"])
    expect run_command("invent first second --spacing 0.1 --most 2 --seed 1").stdout == invented
    expect run_command("invent first second --spacing 0.1 --most 2 --seed 2").stdout != invented

    write_file("counts", invented)
    expect run_command("check first second counts -t 1").stdout.contains("at 231 points")
  })
}
