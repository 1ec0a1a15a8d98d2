// Plays generated calls and requests on both the server and a plain model, and compares them.
import server/scenarios
import ../model { Grouping, Spot }
import ./calls { Block, Call, move_line, Night, Number }
import ./helpers { items_of, send, with_options }

with scenarios

data ModelComplaint { number: Int, call: Call, incident: Int }
data Model { calls: List<Call> = [], grouping: Grouping = Grouping {} }

// Those that stand.
fn Model.complaints(self) -> List<ModelComplaint> {
  @grouping.incidents.keys().sorted().map(number => {
    ModelComplaint { number, call: @calls[number - 1], incident: @grouping.incidents[number] }
  })
}

fn Model.members(self, incident: Int) -> List<ModelComplaint> {
  @complaints().filter(it => it.incident == incident)
}

fn Model.callers(self, incident: Int) -> Int {
  Set.of(@members(incident).map(it => it.call.who)).size
}

// Calls are linked if they're on the same night, and at most a block apart.
fn Model.regroup(edit self, number: Int, stands: Bool) {
  call = @calls[number - 1]
  spot = if stands { some(Spot { time: Int(call.night), block: call.block }) } else { none }
  _ = @grouping.regroup(number, spot, Spot { time: 0, block: 1 })
}

// The threshold is two, which is every recent night.
fn Model.is_repeat(self, block: Int) -> Bool {
  [Night.last, :earlier].all(night => {
    @complaints().any(it => it.call.block == block and it.call.night == night)
  })
}

// Checks an incident's own reply, and returns the lines that `list` should have for it.
fn Model.expect_shown(self, incident: Int) -> List<Text> {
  members = @members(incident)
  callers = @callers(incident)
  reply = send("staff", "show {incident}")
  lines = reply.lines()
  expect lines[0].starts_with(
    "incident {incident} ({if @grouping.open.has(incident) { "open" } else { "closed" }})"
  )
  expect lines[1].ends_with(
    if callers < 3 { "complainants: fewer than three" } else { "complainants: {callers}" }
  )
  for it in @complaints() {
    expect reply.contains("  complaint {it.number}:") == (it.incident == incident)
  }

  for block in 0..=3 {
    is_flagged = members.any(it => it.call.block == block) and @is_repeat(block)
    expect reply.contains("repeat source: {block} Oak St") == is_flagged
  }

  var listed: List<Text> = [lines[0], lines[1]]
  blocks = members.map(it => it.call.block).filter(block => @is_repeat(block))
  if blocks.max_by(block => blocks.count(other => other == block)) is some(most_named) {
    others = Set.of(blocks).size - 1
    rest = if others == 0 {
      ""
    } else {
      " and {others.with_noun("other address", "other addresses")}"
    }

    listed.push("  repeat source: {most_named} Oak St{rest}")
  }

  listed
}

fn Model.expect_served(self) {
  var listed = List<Text>()
  var four = List<Text>(), three = List<Text>(), fewer = List<Text>()  // There are four people.
  for it in @complaints().filter(it => it.incident == it.number) {
    lines = @expect_shown(it.incident)
    if not @grouping.open.has(it.incident) { continue }
    listed.extend(lines)
    match @callers(it.incident) {
      4 => four.extend(lines)
      3 => three.extend(lines)
      else => fewer.extend(lines)
    }
  }

  expect items_of(send("staff", "list")) == listed
  expect items_of(send("staff", "list busiest")) == four + three + fewer

  repeats = [0, 1, 2].filter(block => @is_repeat(block))
  expect items_of(send("staff", "repeats 0,0 250")) == List.filled_by(repeats.size, at => {
    place = "{repeats[at]} Oak St (0.000000,0.00{repeats[at]}000)"
    "repeat {at + 1}: {place}, 2 incidents in the last 30 days"
  })
}

type Request = close | withdraw | restore | move(Block, Night)

fn Model.expect_answered(edit self, request: Request, number: Int) {
  stands = @grouping.incidents.has(number)
  (line, is_allowed) = match request {
    :close => ("close {number}", @grouping.open.has(number))
    :withdraw => ("withdraw {number}", stands)
    :restore => ("restore {number}", not stands and number <= @calls.size)
    :move(block, night) => (move_line(number, block, night), stands)
  }

  expect send("staff", line).starts_with("ERR") != is_allowed
  if not is_allowed { return }
  match request {
    :close => @grouping.open.retain(other => other != number)
    :withdraw => @regroup(number, stands: false)
    :restore => @regroup(number, stands: true)
    :move(block, night) => {
      @calls[number - 1] = Call { ..@calls[number - 1], block, night }
      @regroup(number, stands: true)
    }
  }
}

// Each step files a complaint, and may then try to close an incident, and make one more request.
type Steps = List<(Call, Number?, (Request, Number)?)> where it.size <= 20

test "the counts, the flags and the open list agree with a plain model" (steps: Steps) {
  set_time_limit(120s)
  with_options(["--threshold", "2"], () => {
    var office = Model {}
    for (call, closing, more) in steps {
      call.report(call.who).file()
      office.calls.push(call)
      office.regroup(office.calls.size, stands: true)
      if closing is some(number) { office.expect_answered(:close, number) }
      if more is some((request, number)) { office.expect_answered(request, number) }

      office.expect_served()
    }
  })
}
