// Handles one connection. A write gets its reply only once it's on disk.
import cores
import error
import logging
import net
import server/listener
import server/saved_state
import ./complaints { Reach }
import ./incidents { Change, database, Filing, IncidentId, Outcome, State }
import ./protocol
import ./refusal { Refusal }
import ./replies { refused }
import ./sources { RepeatRule, Threshold }

const max_line_size = 1_024

pub const options: listener.Options = listener.Options {
  idle_timeout: 30m,  // Staff leave a terminal open between commands.
  shutdown_timeout: 4s,
}

// What the office chose when it started the server.
pub data Policy { reach: Reach, threshold: Threshold }

pub fn handle_connection(edit connection: listener.Connection, policy: Policy) {
  var has_sent_command = false
  loop {
    connection.mark_idle()  // A shutdown doesn't wait for a connection that is between requests.
    line = connection.read_line(max_line_size).utf8_lossy()
    if line.is_blank() { continue }

    reply = respond(line, policy) catch e {
      match e {
        // A client that doesn't begin with a command may be speaking another protocol, so its later
        // lines mustn't run. After that, it's a person's typo.
        Refusal(:unknown) if not has_sent_command => return connection.send(refused(:unknown))
        Refusal(refusal) => refused(refusal)
        error.Error(failure) => {
          logging.error("a change wasn't confirmed", [("error", "{failure}")])
          refused(if failure.had_no_effect() { :not_saved } else { :unconfirmed })
        }
      }
    }

    has_sent_command = true
    connection.send(reply else return connection.send("OK goodbye\n"))
  }
}

pub fn send_goodbye(socket: net.Conn, reason: listener.EndReason) {
  match reason {
    :full => _ = Net.write(socket, refused(:busy))
    :too_long => _ = Net.write(socket, refused(:too_long))
    :draining | :idle | :stopped(_) | :closed | :aborted => {}
  }
}

// Returns none if the client has quit.
fn respond(line: Str, policy: Policy) -> Text? {
  claim before incidents.save(_, reach) { reach == policy.reach }

  // Sources are flagged by the office's threshold, and the time of the request.
  claim before replies.list(_, rule, _) { is_in_force(rule, policy) }
  claim before replies.busiest(_, rule, _) { is_in_force(rule, policy) }
  claim before replies.show(_, _, rule, _) { is_in_force(rule, policy) }
  claim before replies.repeats(_, _, rule, _) { is_in_force(rule, policy) }

  // Apart from the store's own lines, a request logs only its outcome.
  claim never uses Log except [log, saved_state.Database.change]

  now = Clock.now()
  rule = RepeatRule { threshold: policy.threshold, now }
  match protocol.parse(line, now) {
    :report(complaint) => write(:file(complaint), policy.reach)
    :list(after) => query(state => replies.list(state, rule, after))
    :busiest(after) => query(state => replies.busiest(state, rule, after))
    :show(id, after) => query(state => replies.show(state, id, rule, after))
    :close(id) => write(:close(id), policy.reach)
    :withdraw(id) => write(:withdraw(id), policy.reach)
    :restore(id) => write(:restore(id), policy.reach)
    :correct(id, correction) => write(:correct(id, correction), policy.reach)
    :repeats(area, after) => query(state => replies.repeats(state, area, rule, after))
    :help => replies.help(policy.reach, policy.threshold)
    :quit => none
  }
}

spec fn is_in_force(rule: RepeatRule, policy: Policy) -> Bool {
  rule.threshold == policy.threshold and Clock.now returned rule.now
}

// Builds a reply from the saved state at one moment. Other clients are served meanwhile.
fn query(reply: pure fn(State) -> Text fails Refusal) -> Text {
  state = database.state()
  cores.compute(() => reply(state)) else fail Refusal.busy
}

fn write(change: Change, reach: Reach) -> Text {
  outcome = incidents.save(change, reach)
  log(outcome)
  replies.confirmed(outcome)
}

fn log(outcome: Outcome) {
  match outcome {
    :filed(filing) => log_filing("complaint filed", filing)
    :restored(filing) => log_filing("complaint restored", filing)
    :corrected(revision) => {
      log_merges(revision.merged, into: revision.incident)
      logging.info("complaint corrected", [
        ("complaint", "{revision.complaint}"),
        ("incident", "{revision.incident}"),
        ("leaving", ids_field(revision.leaving)),
      ])
    }
    :closed(incident) => logging.info("incident closed", [("incident", "{incident}")])
    :withdrew(withdrawal) => logging.info("complaint withdrawn", [
      ("complaint", "{withdrawal.complaint}"),
      ("incident", "{withdrawal.incident}"),
      ("leaving", ids_field(withdrawal.leaving)),
    ])
  }
}

fn log_filing(message: LogLine, filing: Filing) {
  log_merges(filing.merged, into: filing.incident)
  logging.info(message, [
    ("complaint", "{filing.complaint}"),
    ("incident", "{filing.incident}"),
    ("effect", "{filing.effect}"),
  ])
}

fn log_merges(merged: [IncidentId], into: IncidentId) {
  for id in merged {
    logging.info("incident merged", [("incident", "{id}"), ("into", "{into}")])
  }
}

fn ids_field(ids: [Int]) -> LogLine { "{ids.map(id => "{id}").join(",")}" }
