// Which complaints are one source, and when that's flagged as a repeat.
import server/scenarios { day, move_clock }
import ../samples
import ./helpers { days_ago, Report, restart, send, source_lines, with_options, with_server }

with scenarios

// ## Flags

test "a source is flagged at the threshold, and the flag lapses by itself" {
  with_options(["--threshold", "2"], () => {
    Report { time: "now" }.file()
    expect send("staff", "repeats 40.73,-73.98 50") == "OK no repeat sources in that area"

    move_clock(day * 29)
    Report { time: "now" }.file()
    expect send("staff", "repeats 40.73,-73.98 50")
      == "repeat 1: 12 Oak St (40.730000,-73.980000), 2 incidents in the last 30 days\nOK"
    expect send("staff", "repeats 40.731,-73.98 50") == "OK no repeat sources in that area"

    move_clock(day)
    expect send("staff", "repeats 40.73,-73.98 50") == "OK no repeat sources in that area"
  })
}

test "a new threshold applies to the complaints that were saved before it" {
  with_server(() => {
    for days in [1, 2] { Report { time: days_ago(days) }.file() }
    expect send("staff", "repeats 40.73,-73.98 100") == "OK no repeat sources in that area"

    restart(["--threshold", "2"])
    expect send("staff", "repeats 40.73,-73.98 100")
      == "repeat 1: 12 Oak St (40.730000,-73.980000), 2 incidents in the last 30 days\nOK"
  })
}

// ## Buildings that share an address

fn expect_one_broadway_flagged() {
  listed = send("staff", "list").split_text("incident ").list()[1..]
  expect listed.map(lines => lines.contains("  repeat source: 100 Broadway\n"))
    == [true, true, false, true]
  expect send("staff", "repeats 40.71,-73.99 10000")
    == "repeat 1: 100 Broadway (40.708100,-74.011000), 3 incidents in the last 30 days\nOK"
  expect send("staff", "repeats 40.7104,-73.9650 200") == "OK no repeat sources in that area"
}

test "a house isn't flagged for the incidents at its address in another district" {
  manhattan = Report { address: "100 Broadway", latitude: "40.7081", longitude: "-74.0110" }
  brooklyn = Report { address: "100 Broadway", latitude: "40.7104", longitude: "-73.9650" }
  with_server(() => {
    Report { ..manhattan, time: days_ago(3) }.file()
    Report { ..manhattan, time: days_ago(2) }.file()
    Report { ..brooklyn, time: days_ago(1) }.file()
    expect source_lines("show 3") == ["  source: 100 Broadway, 1 incident in the last 30 days"]
    expect source_lines("show 1")
      == ["  source: 100 Broadway, 2 incidents in the last 30 days, linked to 2"]
    expect source_lines("list").is_empty()
    expect send("staff", "repeats 40.71,-73.99 10000") == "OK no repeat sources in that area"

    Report { ..manhattan, time: days_ago(4) }.file()
    expect_one_broadway_flagged()
    restart()
    expect_one_broadway_flagged()
  })
}

test "a complaint of any age joins two that it's between" {
  with_server(() => {
    Report { latitude: "40.730", time: days_ago(3) }.file()
    Report { latitude: "40.746", time: days_ago(2) }.file()
    expect source_lines("show 1") == ["  source: 12 Oak St, 1 incident in the last 30 days"]

    Report { latitude: "40.738", time: days_ago(40) }.file()
    expect source_lines("show 1")
      == ["  source: 12 Oak St, 2 incidents in the last 30 days, linked to 2, 3"]
  })
}

test "complaints 988 m apart are one source, and those 1,011 m apart aren't" {
  with_server(() => {
    Report { latitude: "40.7300", time: days_ago(3) }.file()
    Report { latitude: "40.7389", time: days_ago(2) }.file()
    Report { latitude: "40.7209", time: days_ago(1) }.file()
    expect source_lines("show 1")
      == ["  source: 12 Oak St, 2 incidents in the last 30 days, linked to 2"]
    expect source_lines("show 2")
      == ["  source: 12 Oak St, 2 incidents in the last 30 days, linked to 1"]
    expect source_lines("show 3") == ["  source: 12 Oak St, 1 incident in the last 30 days"]
    expect source_lines("list").is_empty()
  })
}

// ## Spellings of one address

test "an apartment is one source, whether it's written with #, Apt or Unit" {
  with_server(() => {
    for at, address in ["12 Oak St #2", "12 Oak St Apt 2", "12 Oak St, Unit 2", "12 Oak St Apt 3"] {
      Report { address, time: days_ago(3 - at) }.file()
    }

    expect send("staff", "repeats 40.73,-73.98 100")
      == "repeat 1: 12 Oak St #2 (40.730000,-73.980000), 3 incidents in the last 30 days\nOK"
  })
}

// Reports the first address, the second and the first again, on three nights.
fn are_flagged_as_one(first: Str, second: Str) -> Bool {
  var reply = ""
  with_server(() => {
    for at, address in [first, second, first] { Report { address, time: days_ago(at + 1) }.file() }
    reply = send("staff", "repeats 40.73,-73.98 100")
  })

  if reply == "OK no repeat sources in that area" { return false }
  expect reply == "repeat 1: {first} (40.730000,-73.980000), 3 incidents in the last 30 days\nOK"
  true
}

test are_flagged_as_one {
  "100 M.L. King Blvd", "100 M. L. King Blvd"          => true
  "100 M.L. King Blvd", "100 M L King Blvd"            => true
  "100 M.L. King Blvd", "100 ML King Blvd"             => true
  "100 N. M. L. King Blvd", "100 North M.L. King Blvd" => true
  "100 N. M. L. King Blvd", "100 N ML King Blvd"       => true
  "100 N. M. L. King Blvd", "100 S. M. L. King Blvd"   => false
  "12 Oak St N. W.", "12 Oak St NW"                    => true
  "12 S.R. 9", "12 SR 9"                               => true
  "12 Oak Wood St", "12 Oakwood St"                    => false
}

test "an address is one source with any apostrophe, or with none" {
  spelling = "8 St Mark{each(samples.apostrophes)}s Pl"
  expect are_flagged_as_one(each("8 St Mark's Pl", "8 St Marks Pl"), spelling)
}
