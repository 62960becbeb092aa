import cli
import csv
import io
import system
import ./census { Census, Side }
import ./counts { Count }
import ./geojson { Collection }
import ./invention
import ./merges
import ./numerals { Numeral }
import ./release { Release }
import ./report { Named, printable }
import ./review { Review }
import ./rounding { Decimals }
import ./sheets { BadSheet }
import ./survey { Maps, Refusal }

// Finds small populations that could be exposed by subtracting counts published for two sets of
// boundaries, and proposes zones to merge.
data Options { command: Command }

type Command =
  | check(Check)                 // flag risky remainders, and suggest merges
  | release(Check, Destination)  // make the merges, and write the zones and their tables
  | invent(Invent)               // print made-up counts for a grid of points

type Threshold = Int where it >= 1, "must be 1 or more"
type Properties = List<Text> where it.size <= 2, "can only be given once for each set"

data Check {
  first: cli.File,       // the first set of zones, as GeoJSON
  second: cli.File,      // the second set of zones, as GeoJSON
  counts: cli.File,      // CSV with the columns x, y and count
  threshold: Threshold,  // flag counts that are above 0 and below N
  keep: List<Side>,      // merge no zones of this set, as when it's already published
  merges: cli.File?,     // make these merges first: CSV with the columns set, zone and merged
  all: Bool,             // also list the subtractions that are safe
  name: Properties,      // name zones by this property. A second one is for the second set
}

data Destination {
  out: cli.File,        // the folder to create
  decimals: Decimals?,  // round the released coordinates to N decimal places
}

data Invent {
  first: cli.File,   // the first set of zones, as GeoJSON
  second: cli.File,  // the second set of zones, as GeoJSON
  spacing: Text,     // the distance between points, in the units of the coordinates
  most: Size = 5,    // put from 0 to N people at each point
  seed: u64 = 1,     // the same seed gives the same counts
  name: Properties,  // name zones by this property. A second one is for the second set
}

Options is cli.Cli { command as "COMMAND" }

Check is cli.Cli {
  first as "FIRST"
  second as "SECOND"
  counts as "COUNTS"
  threshold as "-t --threshold N"
  keep as "--keep"
  merges as "--merges FILE"
  name as "--name PROPERTY"
}

Destination is cli.Cli { out as "--out FOLDER", decimals as "--decimals N" }

Invent is cli.Cli {
  first as "FIRST"
  second as "SECOND"
  spacing as "--spacing DISTANCE"
  name as "--name PROPERTY"
}

table Outcome   | exit_code: u8 {
  succeeded     | 0
  flagged       | 1
  failed        | 2
  still_flagged | 3
}

// Why a command can't go on. `reason` is in this program's words, and may name zones. `source` is a
// path, with anything that a library said about it, and never names a zone.
data BadInput { source: Text? = none, reason: Text? = none }

// Every message is printed by way of this, so a name looks just as it does in the report. The odd
// characters of a path are escaped instead, so that the file can be found.
BadInput is Shown {
  fn text(self) -> LogLine {
    parts = [@source, @reason.map(reason => printable(reason))].filter_map(part => part)
    system.unquoted_line(parts.join(": "))
  }
}

fn read_zones(file: cli.File, name_property: Str?) -> Collection {
  source = io.read(file.path())
  geojson.read_collection(source, name_property) catch e {
    fail BadInput { source: "{file.path()}: {e}" }
  }
}

fn read_sheet<T: Owned>(file: cli.File, parse: fn(Str) -> T fails BadSheet | csv.ParseError) -> T {
  text = io.read_text(file.path())
  parse(text) catch e {
    reason = match e {
      BadSheet(bad) => bad.message
      csv.ParseError(malformed) => "{malformed}"
    }

    fail BadInput { source: "{file.path()}", reason }
  }
}

fn read_counts(file: cli.File) -> List<Count> { read_sheet(file, text => counts.read_counts(text)) }

fn with_merges(maps: Maps, file: cli.File, kept: [Side]) -> Maps {
  read_sheet(file, text => merges.apply(maps, merges.read_rows(text), kept))
}

data Checked { maps: Maps, points: List<Count>, counted: Census, review: Review, report: Text }

fn check_files(options: Check) -> Checked {
  // Each set is read from its own file, so neither is checked against itself, or kept for the
  // other.
  claim before Maps.new(first_zones, second_zones, _) {
    (any read_zones(file, _) returned zones {
      identical(file, options.first) and zones == first_zones
    })
      and any read_zones(file, _) returned zones {
        identical(file, options.second) and zones == second_zones
      }
  }

  // What's reviewed is the census of all the counts that were read, with the options as given.
  claim before Maps.take_census(_, rows) { last read_counts returned read and rows == read }
  claim before Review.of(maps, counted, threshold, kept) {
    threshold == options.threshold
      and kept == options.keep
      and any Maps.take_census(surveyed, _) returned taken {
        identical(surveyed, maps) and identical(taken, counted)
      }
  }

  claim if succeeds {
    any read_counts returned read { result.points == read }
  }

  claim if succeeds {
    any Review.of(maps, counted, _, _) returned review {
      identical(result.maps, maps)
        and identical(result.counted, counted)
        and identical(result.review, review)
    }
  }

  first = read_zones(options.first, options.name.first())
  second = read_zones(options.second, options.name.last())
  points = read_counts(options.counts)
  var maps = Maps.new(first, second, counts.most_places(points))
  if options.merges is some(file) { maps = with_merges(maps, file, options.keep) }
  counted = maps.take_census(points)
  named = Named.new(counted, maps)

  var text = named.summary(points.size, options.threshold)
  if options.all { named.add_all_subtractions(edit text) }
  review = Review.of(maps, counted, options.threshold, options.keep)
  named.add_results(edit text, review)
  Checked { maps, points, counted, review, report: text }
}

fn run_check(options: Check) -> Outcome {
  claim if succeeds {
    any Review.of(_, counted, _, _) returned review {
      (result is :succeeded) == counted.passes(options.threshold)
        and (result is :flagged)
          == (review is :flagged(_, plan) and plan.census.passes(options.threshold))
        and result is not :failed
    }
  }

  checked = check_files(options)
  io.write_stdout(checked.report)
  match checked.review.verdict() {
    :passes => :succeeded
    :passes_with_merges => :flagged
    :still_flagged => :still_flagged
  }
}

fn run_release(options: Check, out: cli.File, decimals: Decimals?) -> Outcome {
  // What's written is safe at the threshold that was asked for, and is what was reviewed.
  claim never uses files except [files.read, Release.save]
  claim before Release.save(ready, _) { ready.census.passes(options.threshold) }
  claim before Release.of(released, _, _) {
    any Review.of(reviewed, _, _, _) returned _ { identical(released, reviewed) }
  }

  claim before Release.save(ready, _) {
    any Review.of(_, counted, _, _) returned review {
      if review is :flagged(_, plan) {
        ready.census == counted.merged(plan.first.group_of, plan.second.group_of)
      } else {
        identical(ready.census, counted)
      }
    }
  }

  // It's rounded just if that was asked for, and is then tried on all the counts that were read.
  claim before Release.save(_, _) { (Release.round returned _) == (decimals is not none) }
  claim before Release.round(_, places, rows) {
    decimals == places and any read_counts returned read { rows == read }
  }

  claim if succeeds {
    if result is :succeeded {
      Release.save returned _
    } else {
      result is :still_flagged and not Release.save called
    }
  }

  claim if succeeds {
    any Review.of(_, _, _, _) returned review {
      (result is :still_flagged) == (review.verdict() is :still_flagged)
    }
  }

  if io.exists(out.path()) {
    fail BadInput { source: "{out.path()}", reason: "already exists" }
  }

  Checked { maps, points, counted, review, report: text } = check_files(options)
  var ready = Release.of(maps, counted, review) else {
    io.write_stdout(text + "\nNothing was released.\n")
    return :still_flagged
  }

  if decimals is some(places) {
    ready.round(places, points) catch rounding.BadRounding(bad) {
      fail BadInput { reason: "can't round to --decimals {places}: {bad.message}" }
    }
  }

  io.write_stdout(text)
  ready.save(out.path()) catch e { fail BadInput { source: "couldn't write {out.path()}: {e}" } }

  zones = report.zone_counts(ready.maps.first.names, ready.maps.second.names)
  io.write_stdout("\nReleased {zones}.\n")
  :succeeded
}

fn run_invent(options: Invent) -> Outcome {
  step = Numeral.parse(options.spacing) catch e {
    fail BadInput { reason: "--spacing {e.message}" }
  }

  if step.units <= 0 { fail BadInput { reason: "--spacing must be above 0" } }

  maps = Maps.new(
    read_zones(options.first, options.name.first()),
    read_zones(options.second, options.name.last()),
    step.places,
  )
  spacing = maps.scale.coordinate(step) catch e {
    fail BadInput { reason: "--spacing {e.message()}" }
  }

  io.with_stdout(add => invention.write_counts(maps, spacing, options.most, options.seed, add))
  :succeeded
}

fn main() -> u8 {
  claim never uses files except [files.read, run_release]
  claim cli.read called
  claim after cli.read<Options>(_, _, _, _, _) returned options {
    if options.command is :check(_) { run_check called }
  }

  claim after cli.read<Options>(_, _, _, _, _) returned options {
    if options.command is :release(_, _) { run_release called }
  }

  claim before run_release(check, _, decimals) {
    any cli.read<Options>(_, _, _, _, _) returned options {
      options.command is :release(given, destination)
        and identical(given, check)
        and destination.decimals == decimals
    }
  }

  // These are the codes that README.md gives.
  claim if run_check returned :succeeded { result == 0 }
  claim if run_check returned :flagged { result == 1 }
  claim if run_check returned :still_flagged { result == 3 }
  claim if run_check failed _ { result == 2 }
  claim if run_release returned :succeeded { result == 0 }
  claim if run_release returned :still_flagged { result == 3 }
  claim if run_release failed _ { result == 2 }

  options = cli.read<Options>("sliver", reject_repeats: true) catch e { return cli.report(e) }
  outcome = match options.command {
    :check(check) => run_check(check)
    :release(check, destination) => run_release(check, destination.out, destination.decimals)
    :invent(invent) => run_invent(invent)
  } catch e {
    problem = match e {
      BadInput(bad) => bad
      release.BadName(bad) => BadInput { reason: bad.message }
      Refusal(refusal) => BadInput { reason: "in {refusal.input.title}: {refusal.message}" }
      io.Error(error) => BadInput { source: error.unquoted() }
    }

    return io.report(Outcome.failed.exit_code, "sliver: {problem}")
  }

  outcome.exit_code
}
