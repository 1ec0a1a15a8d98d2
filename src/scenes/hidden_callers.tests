// That no reply or log line says who called, or depends on it.
import tasks
import server/scenarios { checkpoint, set_disk_fault }
import ./calls { Block, Call, move_line, name_of, Night, Number, Person, phone_of }
import ./helpers { Report, restart, send, with_options, with_server }

with scenarios

// ## Names and numbers in the wrong field

test "no reply or log line has a name or a number, whatever is sent and whatever fails" {
  with_server(() => {
    since = checkpoint()
    fields = ["Zelda Quux", "867-5309", "now", "0,0", "12 Oak St", "party"]
    good = "report {fields.join("|")}"
    var lines: List<Text> = [good, "Zelda Quux 867-5309", "report Zelda Quux 867-5309"]

    // Each field in turn gets the caller's name or number in place of its own value.
    for secret in ["Zelda Quux", "867-5309", "8675309"] {
      for at in 0..fields.size {
        var misplaced = copy fields
        misplaced[at] = secret
        lines.push("report {misplaced.join("|")}")
      }

      for command in [
        "show", "close", "list after", "show 1 after", "repeats", "repeats 0,0", "withdraw",
        "restore", "correct", "correct 1", "correct 1 time", "correct 1 position", "correct 1 kind",
        "list", "list busiest", "list busiest after",
      ] {
        lines.push("{command} {secret}")
      }
    }

    var replies = lines.map(line => send("staff", line))
    set_disk_fault(:full)
    replies.push(send("staff", good))
    set_disk_fault(:ok)
    for line in [
      "list",
      "list busiest",
      "show 1",
      "repeats 0,0 9",
      "close 1",
      "{good}{" ".repeat(1_000)}",
    ] {
      replies.push(send("staff", line))
    }

    expect replies.all(reply => not reply.is_empty())
    seen = (replies + since.log_lines() + [since.output()]).join("\n").lower_ascii()
    for part in ["zelda", "quux", "5309"] { expect not seen.contains(part) }
    expect scenarios.count_files_containing("12 Oak St") > 0
    expect scenarios.count_files_containing("Zelda") == 0
  })
}

// ## The same calls from other callers

type Action =
  | report(Call)
  | report_to_full_disk(Call)
  | report_bad_kind(Call)
  | report_with_number_of(Person)
  | report_with_name_of(Person)
  | close(Number)
  | withdraw(Number)
  | restore(Number)
  | move(Number, Block, Night)
  | correct_with_number_of(Number, Person)
  | correct_with_name_of(Number, Person)
  | show(Number)
  | list
  | repeats
  | restart

type Actions = List<Action> where it.size <= 24

const zelda = 4
const eve = 5

// Eve sends the reports that have someone else's details in the address.
fn report_with(aside: Str) -> Report {
  Report { ..Call { who: 0, block: 0, night: :last }.report(eve), address: "0 Oak St, {aside}" }
}

// Returns every reply, and then every log line. `caller` says who really makes each call, and
// `list` is the form of that command to send.
fn transcript(actions: [Action], caller: fn(Person) -> Int, list: Str = "list") -> List<Text> {
  var seen = List<Text>()
  with_options(["--threshold", "2"], () => {
    since = checkpoint()
    _ = send("staff", "help")
    for action in actions {
      if action is :report_to_full_disk(_) {
        // The store logs a full disk at most once a second, and the worlds' timing differs a
        // little.
        _ = tasks.sleep(2s)
        set_disk_fault(:full)
      }

      line = match action {
        :report(call) | :report_to_full_disk(call) => call.report(caller(call.who)).line()
        :report_bad_kind(call) => Report { ..call.report(caller(call.who)), kind: "loud" }.line()
        :report_with_number_of(who) => report_with("call {phone_of(who)}").line()
        :report_with_name_of(who) => report_with("above {name_of(who)}").line()
        :close(number) => "close {number}"
        :withdraw(number) => "withdraw {number}"
        :restore(number) => "restore {number}"
        :move(number, block, night) => move_line(number, block, night)
        :correct_with_number_of(number, who) => "correct {number} address 5550 10{who} Oak St"
        :correct_with_name_of(number, who) => "correct {number} address above {name_of(who)}"
        :show(number) => "show {number}"
        :list => Text(list)
        :repeats => "repeats 0,0 200"
        :restart => {
          restart()
          "help"
        }
      }

      seen.push(send("staff", line))
      if action is :report_to_full_disk(_) { set_disk_fault(:ok) }
    }

    for line in [list, "show 1", "show 2", "repeats 0,0 999"] { seen.push(send("staff", line)) }
    seen.extend(since.log_lines())
    seen.push(since.output())
  })

  seen
}

fn without_counts(text: Str) -> Text {
  var hidden = Text(text)
  for count in 3..=5 {
    hidden = hidden.replace("complainants: {count}\n", "complainants: fewer than three\n")
  }

  hidden
}

// The same calls are made in two worlds. In the second, one stranger makes them all.
fn expect_callers_hidden(actions: [Action]) {
  (real, other) = (transcript(actions, who => who), transcript(actions, _ => zelda))
  expect real.map(text => without_counts(text)) == other.map(text => without_counts(text))
}

test "no reply, refusal or log line depends on who called, but for a count of three or more" (
  actions: Actions,
) {
  set_time_limit(120s)
  expect_callers_hidden(actions)
}

test "nor does one when callers repeat, incidents merge and reopen, and sources are flagged" {
  calls = [(0, 0), (0, 0), (1, 0), (1, 3), (0, 3), (2, 2), (2, 1), (3, 1)]
  var actions = List<Action>()
  for night in Night.all {
    for (who, block) in calls {
      call = Call { who, block, night }
      actions.extend([:report_bad_kind(call), :report_to_full_disk(call), :report(call)])
      actions.extend([:list, :repeats, :show(1), :show(4), :close(1), :close(4), :close(4)])
    }
  }

  actions.extend([:restart, :report_with_number_of(0), :report_with_name_of(0)])
  expect_callers_hidden(actions)
}

test "nor when complaints are withdrawn, restored, moved or given a guess at their caller" {
  var actions = List<Action>()
  for (who, block) in [(0, 0), (1, 1), (2, 2), (0, 3)] {
    actions.push(:report(Call { who, block, night: :last }))
  }

  for number in [2, 1, 4] {
    actions.extend([:withdraw(number), :withdraw(number), :show(number), :list, :restore(number)])
    actions.extend([:restore(number), :move(number, 3, :last), :move(number, 0, :earlier), :list])
    for who in [0, 1] {
      actions.extend([:correct_with_number_of(number, who), :correct_with_name_of(number, who)])
    }

    actions.extend([:restart, :show(number), :repeats])
  }

  expect_callers_hidden(actions)
}

test "list busiest is the same whether two people made the calls or one did" (actions: Actions) {
  set_time_limit(120s)

  // Two people call about the second incident, and one about the first.
  opening = [(0, 0), (0, 3), (1, 3)].map(((who, block)) => {
    Action.report(Call { who, block, night: :last })
  })

  all = opening + actions
  expect transcript(all, who => eve - who % 2, "list busiest")
    == transcript(all, _ => eve, "list busiest")
}
