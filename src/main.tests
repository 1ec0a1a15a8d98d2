// These tests run the real main on a simulated network, disk and clock.
import tasks
import time
import server/scenarios {
  checkpoint, day, move_clock, power_loss, set_disk_fault, start, write_bytes,
}
import ./model { Grouping, Spot }

with scenarios

fn with_server(scenario: fn()) { with_options([], scenario) }

fn with_options(options: List<Str>, scenario: fn()) {
  listen: List<Str> = ["--listen", "127.0.0.1:8090"]
  scenarios.run(main, settings: listen + options, scenario)
}

// Sends a line on the named connection, which stays open. Returns the reply, which is empty if
// there wasn't one.
fn send(connection: Str, line: Str) -> Text {
  write_bytes(connection, "{line}\n", 10s).bytes().utf8_lossy().trim_end()
}

test "no reply or log line has a name or a number, whatever is sent and whatever fails" {
  with_server(() => {
    since = checkpoint()
    fields = ["Zelda Quux", "867-5309", "now", "0,0", "12 Oak St", "party"]
    good = "report {fields.join("|")}"
    var lines: List<Text> = [good, "Zelda Quux 867-5309", "report Zelda Quux 867-5309"]

    // Each field in turn gets the caller's name or number in place of its own value.
    for secret in ["Zelda Quux", "867-5309", "8675309"] {
      for at in 0..fields.size {
        var misplaced = copy fields
        misplaced[at] = secret
        lines.push("report {misplaced.join("|")}")
      }

      for command in [
        "show", "close", "list after", "show 1 after", "repeats", "repeats 0,0", "withdraw",
        "restore", "correct", "correct 1", "correct 1 time", "correct 1 position", "correct 1 kind",
        "list", "list busiest", "list busiest after",
      ] {
        lines.push("{command} {secret}")
      }
    }

    var replies = lines.map(line => send("client", line))
    set_disk_fault(:full)
    replies.push(send("client", good))
    set_disk_fault(:ok)
    for line in [
      "list",
      "list busiest",
      "show 1",
      "repeats 0,0 9",
      "close 1",
      "{good}{" ".repeat(1_000)}",
    ] {
      replies.push(send("client", line))
    }

    expect replies.all(reply => not reply.is_empty())
    seen = (replies + since.log_lines() + [since.output()]).join("\n").lower_ascii()
    for part in ["zelda", "quux", "5309"] { expect not seen.contains(part) }
    expect scenarios.count_files_containing("12 Oak St") > 0
    expect scenarios.count_files_containing("Zelda") == 0
  })
}

// ## Generated sessions

type Person = Int where 0 <= it <= 3
type Block = Int where 0 <= it <= 3
type Number = Int where 1 <= it <= 6

// The last is too long ago to count toward a flag.
table Night | ago: Duration {
  last      | 24h
  earlier   | 240h
  long_ago  | 744h
}

data Call { who: Person, block: Block, night: Night }

type Action =
  | report(Call)
  | report_to_full_disk(Call)
  | report_bad_kind(Call)
  | report_with_number_of(Person)
  | report_with_name_of(Person)
  | close(Number)
  | withdraw(Number)
  | restore(Number)
  | move(Number, Block, Night)
  | correct_with_number_of(Number, Person)
  | correct_with_name_of(Number, Person)
  | show(Number)
  | list
  | repeats
  | restart

type Actions = List<Action> where it.size <= 24

const eve = 5  // She sends the reports that have someone else's details in the address.

fn name_of(who: Int) -> Text {
  ["Ann Lee", "Bo Diaz", "Cy Wu", "Di Roy", "Zelda Quux", "Eve"][who]
}

fn phone_of(who: Int) -> Text { "555-010{who}" }

fn Night.moment(self) -> Moment {
  (time.parse("2027-03-01T00:00:00Z") else panic("not a time")) - @ago
}

fn Call.line(self, who: Int, kind: Str = "party") -> Text {
  place = "0,{F64(@block) / 1000.0} | {@block} Oak St"
  "report {name_of(who)} | {phone_of(who)} | {@night.moment()} | {place} | {kind}"
}

fn move_line(number: Int, block: Block, night: Night) -> Text {
  place = "position 0,{F64(block) / 1000.0} | address {block} Oak St"
  "correct {number} time {night.moment()} | {place}"
}

// Returns every reply, and then every log line. `caller` says who really makes each call, and
// `list` is the form of that command to send.
fn transcript(actions: [Action], caller: fn(Person) -> Int, list: Str = "list") -> List<Text> {
  var seen = List<Text>()
  with_options(["--threshold", "2"], () => {
    since = checkpoint()
    _ = send("client", "help")
    for action in actions {
      if action is :report_to_full_disk(_) {
        // The store logs a full disk at most once a second, and the worlds' timing differs a
        // little.
        _ = tasks.sleep(2s)
        set_disk_fault(:full)
      }

      probe = "report {name_of(eve)} | {phone_of(eve)} | 2027-02-28T00:00:00Z | 0,0 | 0 Oak St,"
      line = match action {
        :report(call) | :report_to_full_disk(call) => call.line(caller(call.who))
        :report_bad_kind(call) => call.line(caller(call.who), kind: "loud")
        :report_with_number_of(who) => "{probe} call {phone_of(who)} | party"
        :report_with_name_of(who) => "{probe} above {name_of(who)} | party"
        :close(number) => "close {number}"
        :withdraw(number) => "withdraw {number}"
        :restore(number) => "restore {number}"
        :move(number, block, night) => move_line(number, block, night)
        :correct_with_number_of(number, who) => "correct {number} address 5550 10{who} Oak St"
        :correct_with_name_of(number, who) => "correct {number} address above {name_of(who)}"
        :show(number) => "show {number}"
        :list => Text(list)
        :repeats => "repeats 0,0 200"
        :restart => {
          restart()
          "help"
        }
      }

      seen.push(send("client", line))
      if action is :report_to_full_disk(_) { set_disk_fault(:ok) }
    }

    for line in [list, "show 1", "show 2", "repeats 0,0 999"] { seen.push(send("client", line)) }
    seen.extend(since.log_lines())
    seen.push(since.output())
  })

  seen
}

fn restart() {
  scenarios.close("client")
  power_loss()
  start([])
}

fn without_counts(text: Str) -> Text {
  var hidden = Text(text)
  for count in 3..=5 {
    hidden = hidden.replace("complainants: {count}\n", "complainants: fewer than three\n")
  }

  hidden
}

// The same calls are made in two worlds. In the second, one stranger makes them all.
fn expect_callers_hidden(actions: [Action]) {
  (real, other) = (transcript(actions, who => who), transcript(actions, _ => 4))
  expect real.map(text => without_counts(text)) == other.map(text => without_counts(text))
}

test "no reply, refusal or log line depends on who called, but for a count of three or more" (
  actions: Actions,
) {
  set_time_limit(120s)
  expect_callers_hidden(actions)
}

test "nor does one when callers repeat, incidents merge and reopen, and sources are flagged" {
  calls = [(0, 0), (0, 0), (1, 0), (1, 3), (0, 3), (2, 2), (2, 1), (3, 1)]
  var actions = List<Action>()
  for night in Night.all {
    for (who, block) in calls {
      call = Call { who, block, night }
      actions.extend([:report_bad_kind(call), :report_to_full_disk(call), :report(call)])
      actions.extend([:list, :repeats, :show(1), :show(4), :close(1), :close(4), :close(4)])
    }
  }

  actions.extend([:restart, :report_with_number_of(0), :report_with_name_of(0)])
  expect_callers_hidden(actions)
}

test "nor when complaints are withdrawn, restored, moved or given a guess at their caller" {
  var actions = List<Action>()
  for (who, block) in [(0, 0), (1, 1), (2, 2), (0, 3)] {
    actions.push(:report(Call { who, block, night: :last }))
  }

  for number in [2, 1, 4] {
    actions.extend([:withdraw(number), :withdraw(number), :show(number), :list, :restore(number)])
    actions.extend([:restore(number), :move(number, 3, :last), :move(number, 0, :earlier), :list])
    for who in [0, 1] {
      actions.extend([:correct_with_number_of(number, who), :correct_with_name_of(number, who)])
    }

    actions.extend([:restart, :show(number), :repeats])
  }

  expect_callers_hidden(actions)
}

test "list busiest is the same whether two people made the calls or one did" (actions: Actions) {
  set_time_limit(120s)

  // Two people call about the second incident, and one about the first.
  opening = [(0, 0), (0, 3), (1, 3)].map(((who, block)) => {
    Action.report(Call { who, block, night: :last })
  })

  all = opening + actions
  expect transcript(all, who => eve - who % 2, "list busiest")
    == transcript(all, _ => eve, "list busiest")
}

// ## A plain model

data ModelComplaint { number: Int, call: Call, incident: Int }
data Model { calls: List<Call> = [], grouping: Grouping = Grouping {} }

// Those that stand.
fn Model.complaints(self) -> List<ModelComplaint> {
  @grouping.incidents.keys().sorted().map(number => {
    ModelComplaint { number, call: @calls[number - 1], incident: @grouping.incidents[number] }
  })
}

fn Model.members(self, incident: Int) -> List<ModelComplaint> {
  @complaints().filter(it => it.incident == incident)
}

fn Model.callers(self, incident: Int) -> Int {
  Set.of(@members(incident).map(it => it.call.who)).size
}

// Calls are linked if they're on the same night, and at most a block apart.
fn Model.regroup(edit self, number: Int, stands: Bool) {
  call = @calls[number - 1]
  spot = if stands { some(Spot { time: Int(call.night), block: call.block }) } else { none }
  _ = @grouping.regroup(number, spot, Spot { time: 0, block: 1 })
}

// The threshold is two, which is every recent night.
fn Model.is_repeat(self, block: Int) -> Bool {
  [Night.last, :earlier].all(night => {
    @complaints().any(it => it.call.block == block and it.call.night == night)
  })
}

// Checks an incident's own reply, and returns the lines that `list` should have for it.
fn Model.expect_shown(self, incident: Int) -> List<Text> {
  members = @members(incident)
  callers = @callers(incident)
  reply = send("staff", "show {incident}")
  lines = reply.lines()
  expect lines[0].starts_with(
    "incident {incident} ({if @grouping.open.has(incident) { "open" } else { "closed" }})"
  )
  expect lines[1].ends_with(
    if callers < 3 { "complainants: fewer than three" } else { "complainants: {callers}" }
  )
  for it in @complaints() {
    expect reply.contains("  complaint {it.number}:") == (it.incident == incident)
  }

  for block in 0..=3 {
    is_flagged = members.any(it => it.call.block == block) and @is_repeat(block)
    expect reply.contains("repeat source: {block} Oak St") == is_flagged
  }

  var listed: List<Text> = [lines[0], lines[1]]
  blocks = members.map(it => it.call.block).filter(block => @is_repeat(block))
  if blocks.max_by(block => blocks.count(other => other == block)) is some(most_named) {
    others = Set.of(blocks).size - 1
    rest = if others == 0 {
      ""
    } else {
      " and {others.with_noun("other address", "other addresses")}"
    }

    listed.push("  repeat source: {most_named} Oak St{rest}")
  }

  listed
}

fn Model.expect_served(self) {
  var listed = List<Text>()
  var four = List<Text>(), three = List<Text>(), fewer = List<Text>()  // There are four people.
  for it in @complaints().filter(it => it.incident == it.number) {
    lines = @expect_shown(it.incident)
    if not @grouping.open.has(it.incident) { continue }
    listed.extend(lines)
    match @callers(it.incident) {
      4 => four.extend(lines)
      3 => three.extend(lines)
      else => fewer.extend(lines)
    }
  }

  expect items_of(send("staff", "list")) == listed
  expect items_of(send("staff", "list busiest")) == four + three + fewer

  repeats = [0, 1, 2].filter(block => @is_repeat(block))
  expect items_of(send("staff", "repeats 0,0 250")) == List.filled_by(repeats.size, at => {
    place = "{repeats[at]} Oak St (0.000000,0.00{repeats[at]}000)"
    "repeat {at + 1}: {place}, 2 incidents in the last 30 days"
  })
}

fn items_of(reply: Str) -> List<Text> {
  reply.lines().filter(line => not line.starts_with("OK")).map(line => Text(line))
}

type Request = close | withdraw | restore | move(Block, Night)

fn Model.expect_answered(edit self, request: Request, number: Int) {
  stands = @grouping.incidents.has(number)
  (line, is_allowed) = match request {
    :close => ("close {number}", @grouping.open.has(number))
    :withdraw => ("withdraw {number}", stands)
    :restore => ("restore {number}", not stands and number <= @calls.size)
    :move(block, night) => (move_line(number, block, night), stands)
  }

  expect send("staff", line).starts_with("ERR") != is_allowed
  if not is_allowed { return }
  match request {
    :close => @grouping.open.retain(other => other != number)
    :withdraw => @regroup(number, stands: false)
    :restore => @regroup(number, stands: true)
    :move(block, night) => {
      @calls[number - 1] = Call { ..@calls[number - 1], block, night }
      @regroup(number, stands: true)
    }
  }
}

// Each step files a complaint, and may then try to close an incident, and make one more request.
type Steps = List<(Call, Number?, (Request, Number)?)> where it.size <= 20

test "the counts, the flags and the open list agree with a plain model" (steps: Steps) {
  set_time_limit(120s)
  with_options(["--threshold", "2"], () => {
    var office = Model {}
    for (call, closing, more) in steps {
      expect send("intake", call.line(call.who)).starts_with("OK")
      office.calls.push(call)
      office.regroup(office.calls.size, stands: true)
      if closing is some(number) { office.expect_answered(:close, number) }
      if more is some((request, number)) { office.expect_answered(request, number) }

      office.expect_served()
    }
  })
}
