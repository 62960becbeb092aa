// How zones are named, and that each name is released exactly but printed safely.
import csv
import json
import printf
import random
import server/scenarios { CommandResult, read_file, run_command, write_file }
import ../drawings { drawing, with_properties }
import ../main {
  expect_check, files_on_disk, refused, released_in, town_rows, with_county, with_inputs,
  with_three_wards, write_merges,
}

test "a second --name is for the second set, even if that has the first property too"
    with scenarios {
  tracts = with_properties(drawing(["a: 0 0 2 1"]), "a", `"TRACT":"T1"`)
  var blocks = drawing(["a: 0 0 0.9 1", "b: 0.9 0 2 1"])
  blocks = with_properties(blocks, "a", `"TRACT":"T1","BLOCK":"B1"`)
  blocks = with_properties(blocks, "b", `"TRACT":"T1","BLOCK":"B2"`)
  with_inputs(tracts, blocks, town_rows, () => {
    expect run_command("check first second counts -t 45 --name TRACT --name BLOCK").stdout
      .contains("[second: B1 + B2], with 93 people")
  })
}

test "the property that --name chooses comes before a zone's name, and may be a number"
    with scenarios {
  var tracts = drawing(["West: 0 0 20 10", "East: 20 0 40 10"])
  tracts = with_properties(tracts, "West", `"name":"West","TRACT":"T1"`)
  tracts = with_properties(tracts, "East", `"name":"East","TRACT":"T2"`)
  var blocks = drawing(["a: 0 0 18 10", "b: 18 0 40 10"])
  blocks = with_properties(blocks, "a", `"TRACT":"T1","BLOCK":101`)
  blocks = with_properties(blocks, "b", `"TRACT":"T2","BLOCK":102`)
  options = "-t 10 --keep first --name TRACT --name BLOCK"
  expect_check(tracts, blocks, ["5,5,40", "19,5,1", "30,5,50"], options, CommandResult {
    exit_code: 1,
    stdout: """
      2 zones in the first set and 2 in the second, 91 people at 3 points, threshold 10

      Flagged (2):
        1 person in [first: T1] minus [second: 101] (41 - 40)
        1 person in [second: 102] minus [first: T2] (51 - 50)

      Suggested merges (1):
        [second: 101 + 102], with 91 people

      With these merges, every check passes.

      """,
  })
}

test "without --name, a zone goes by its name, then by either id, then by its position"
    with scenarios {
  zones = drawing(["a: 0 0 10 10", "b: 10 0 20 10", "c: 0 10 10 20", "d: 10 10 20 20"])
    .replace(`"properties":{"name":"a"}`, `"id":1,"properties":{"name":"Ash","id":2}`)
    .replace(`"properties":{"name":"b"}`, `"id":3,"properties":{"name":" ","id":7}`)
    .replace(`"properties":{"name":"c"}`, `"id":"E01","properties":null`)
    .replace(`"properties":{"name":"d"}`, `"properties":{}`)
  rows: List<Text> = [
    "5,5,10", "10,5,20", "5,10,40", "10,10,80", "20,20,160", "20,10,320", "10,20,640",
  ]
  expect_check(zones, zones, rows, "-t 10 --all", CommandResult {
    stdout: """
      4 zones in the first set and 4 in the second, 1,270 people at 7 points, threshold 10

      Subtractions (8):
        0 people in [first: Ash] minus [second: Ash] (10 - 10)
        0 people in [first: 7] minus [second: 7] (20 - 20)
        0 people in [first: E01] minus [second: E01] (680 - 680)
        0 people in [first: #4] minus [second: #4] (560 - 560)
        0 people in [second: Ash] minus [first: Ash] (10 - 10)
        0 people in [second: 7] minus [first: 7] (20 - 20)
        0 people in [second: E01] minus [first: E01] (680 - 680)
        0 people in [second: #4] minus [first: #4] (560 - 560)

      Every check passes.

      """,
  })
}

// A zone's value for each property says whose it is, as in "Ash code".
fn labeled(zones: Str, name: Str, properties: [Text]) -> Text {
  members = properties.map(property => "\"{property}\":\"{name} {property}\"")
  with_properties(zones, name, members.join(","))
}

test "each set is named by the property that was chosen for it, or is refused" with scenarios {
  chosen = each(["code"], ["title"], ["code", "title"], ["title", "code"], ["code", "code"])
  (first, second) = (chosen[0], chosen[chosen.size - 1])
  of_county: List<Text> = each(["code"], ["title"], ["code", "title"])
  of_birch: List<Text> = each(["code"], ["title"], ["code", "title"])
  county = labeled(drawing(["County: 0 0 2 1"]), "County", of_county)
  parishes = labeled(drawing(["Ash: 0 0 1 1", "Birch: 1 0 2 1"]), "Ash", ["code", "title"])
  with_inputs(county, labeled(parishes, "Birch", of_birch), town_rows, () => {
    options = chosen.map(property => " --name {property}").join("")
    result = run_command("check first second counts -t 1 --all{options}")
    if of_county.has(first) and of_birch.has(second) {
      expect result.stdout.contains(
        "[first: County {first}] minus [second: Ash {second} + Birch {second}]"
      )
    } else {
      expect result.exit_code == 2 and result.stderr.contains("has no property")
    }
  })
}

test "a suggested name is refused if another released zone has it" with scenarios {
  with_county(() => {
    zones =
      drawing(["Ash: 0 0 38 10", "Birch: 38 0 70 10", "Cedar: 70 0 80 10", "Elm: 80 0 100 10"])
    write_file("second", zones.replace("Cedar", "Ash + Birch"))
    expect run_command("release first second counts -t 10 --keep first --out out") == refused(
      "a suggested zone's name, Ash + Birch, is taken in the second set. Give it another with --merges"
    )
    expect files_on_disk() == ["counts", "first", "second"]

    write_merges(["second,Ash + Birch,Rest", "second,Elm,Rest"])
    expect run_command(
      "release first second counts -t 10 --keep first --merges ours --out out"
    ).exit_code == 0
    expect read_file("out/second.csv") == "name,count\nAsh + Birch,93\nRest,30\n"
  })
}

test "the name that's suggested for a small zone's merge may be taken too" with scenarios {
  second = drawing(["Ash: 0 0 10 10", "Birch: 10 0 20 10", "Ash + Birch: 20 0 30 10"])
  with_inputs(drawing(["All: 0 0 30 10"]), second, ["5,5,3", "15,5,20", "25,5,40"], () => {
    expect run_command("release first second counts -t 10 --keep first --out out") == refused(
      "a suggested zone's name, Ash + Birch, is taken in the second set. Give it another with --merges"
    )
    expect files_on_disk() == ["counts", "first", "second"]
  })
}

test "names with a direction mark, a tab or a line break are released as they are" with scenarios {
  with_three_wards(() => {
    write_file("first", drawing([
      `West\u200f: [0,0],[10,0],[10,10],[0,10]`,
      `Old\tTown: [10,0],[20,0],[20,10],[10,10]`,
      `Old\nTown: [20,0],[30,0],[30,10],[20,10]`,
    ]))
    expect run_command("release first second counts -t 10 --out out") == CommandResult {
      stdout: """
        3 zones in the first set and 3 in the second, 90 people at 3 points, threshold 10

        Every check passes.

        Released 3 zones in the first set and 3 in the second.

        """,
    }

    expect read_file("out/first.csv")
      == "name,count\nWest\u{200f},20\nOld\tTown,30\n\"Old\nTown\",40\n"

    write_merges(["first,West\u{200f},Inner", "first,Old\tTown,Inner"])
    expect run_command(
      "check out/first.geojson out/second.geojson counts -t 10 --merges ours --all"
    )
      == CommandResult {
        stdout: """
          2 zones in the first set and 3 in the second, 90 people at 3 points, threshold 10

          Subtractions (4):
            0 people in [first: Inner] minus [second: Ash + Birch] (50 - 50)
            0 people in [first: Old\u{fffd}Town] minus [second: Cedar] (40 - 40)
            0 people in [second: Ash + Birch] minus [first: Inner] (50 - 50)
            0 people in [second: Cedar] minus [first: Old\u{fffd}Town] (40 - 40)

          Every check passes.

          """,
      }
  })
}

test "a name that no file could hold is refused, and not mended" with scenarios {
  with_three_wards(() => {
    write_file("first", drawing([`West\ud800: 0 0 30 10`]))
    expect run_command("release first second counts -t 10 --out out")
      == refused(`first: "features[0].properties.name": has half of a surrogate pair`)
  })
}

// What a reader, a writer or a terminal might take for something else.
const odd_letters: List<Text> = [
  "a",
  " ",
  ",",
  "\"",
  "\\",
  "=",
  " + ",
  "\t",
  "\n",
  "\r",
  "\r\n",
  "\u{0}",
  "\u{1b}",
  "\u{7f}",
  "\u{85}",
  "\u{e9}",
  "e\u{301}",
  "\u{200e}",
  "\u{200f}",
  "\u{202e}",
  "\u{2028}",
  "\u{feff}",
  "\u{fffd}",
  "\u{1f3e0}",
]

// Different names, which all have an x and little else.
fn odd_names(count: Size, seed: u64) -> List<Text> {
  var rng = random.new(seed), names = Set<Text>()
  while names.size < count {
    var letters = List.filled_by(rng.below(3), _ => copy odd_letters[rng.below(odd_letters.size)])
    letters.insert(rng.below(letters.size + 1), "x")
    names.add(letters.join(""))
  }

  names.keys()
}

fn write_odd_merges(rows: [(Text, Text)]) {
  write_merges(rows.map(((zone, merged)) => {
    "first," + [zone, merged].map(name => `"` + name.replace(`"`, `""`) + `"`).join(",")
  }))
}

fn released_rows(name: Str) -> List<List<Text>> {
  text = read_file("out/{name}") else panic("{name} wasn't released")
  var reader = csv.named_reader(text, ',')
  reader.read_all()
}

fn released_features(name: Str) -> List<Text> {
  document = json.parse(read_file("out/{name}") else panic("{name} wasn't released"))
  document.at("features").list(f: feature => {
    "{feature.at("properties").at("name").as_text() else panic("a feature has no name")}"
  })
}

test "every name is released as it was given, and is never printed raw" (seed: u64) with scenarios {
  [a, b, c, d, e, ours] = odd_names(6, seed) else panic("there are too few names")
  sets = [[a, b, c, d, e], [e, d, c, b, a]].map(names => {
    drawing(List.filled_by(names.size, at => {
      quoted = json.encode(names[at])
      "{quoted[1..quoted.size - 1]}: {10 * at} 0 {10 * at + 10} 10"
    }))
  })

  with_inputs(sets[0], sets[1], ["5,5,20", "15,5,20", "25,5,20", "35,5,50", "45,5,3"], () => {
    write_odd_merges([(a, ours), (b, ours)])
    release = "release first second counts -t 10 --all"
    result = run_command("{release} --merges ours --out out")
    expect result.exit_code == 0
    expect result.stdout.split('\n').all(line => line == printf.replace_control_chars(line))
    expect result.stdout.contains(printf.replace_control_chars("[first: {d} + {e}], with 53"))

    (first_end, second_end) = ("{d} + {e}", "{b} + {a}")
    expect released_rows("first.csv") == [[ours, "40"], [c, "20"], [first_end, "53"]]
    expect released_rows("second.csv") == [[e, "20"], [d, "20"], [c, "20"], [second_end, "53"]]
    expect released_features("first.geojson") == [ours, c, first_end]
    expect released_features("second.geojson") == [e, d, c, second_end]
    expect released_rows("merges.csv") == [
      ["first", a, ours],
      ["first", b, ours],
      ["first", d, first_end],
      ["first", e, first_end],
      ["second", b, second_end],
      ["second", a, second_end],
    ]

    expect run_command("{release} --merges out/merges.csv --out again").exit_code == 0
    expect released_in("again") == released_in("out")
  })
}

test "every kind of message shows a name as the report does" with scenarios {
  with_three_wards(() => {
    write_file("first", drawing([`A\t: 0 0 15.1 10`, `B\n: 15.1 0 30 10`, `A\t + B\n: 40 0 50 10`]))
    write_file("twice", drawing([`A\t: 0 0 20 10`, `B\u200f: 10 0 30 10`]))
    write_odd_merges([("A\t", "C\r"), ("A\n", "C\r")])
    for (options, shown) in [
      ("first second counts -t 1 --merges ours", "has no zone \"A?\""),
      ("first second counts -t 1 --decimals 0", "zone A? would lose"),
      ("first second counts -t 45", "name, A? + B?, is taken"),
      ("first twice counts -t 1", "zones A? and B? overlap"),
    ] {
      result = run_command("release {options} --out out")
      expect result.exit_code == 2 and result.stderr.contains(shown.replace("?", "\u{fffd}"))
    }
  })
}

test "a path, or a place in the JSON, has its direction marks escaped and not replaced"
    with scenarios {
  with_three_wards(() => {
    (odd, shown) = ("a\u{200f}", `a\xe2\x80\x8f`)
    write_file(odd, "x,y\n")
    expect run_command("check first second {odd} -t 1")
      == refused("{shown}: the header has no column count")
    expect run_command("check first second counts -t 1 --merges {odd}")
      == refused("{shown}: the header has no column set")
    expect run_command("release first second counts -t 1 --out {odd}")
      == refused("{shown}: already exists")

    write_file("first", with_properties(drawing(["A: 0 0 1 1"]), "A", "\"{odd}\":\"\\ud800\""))
    expect run_command("check first second counts -t 1 --name {odd}")
      == refused("first: \"features[0].properties.{shown}\": has half of a surrogate pair")
  })
}
