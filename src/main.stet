// Groups noise complaints into incidents, and serves them over a line protocol. README.md has the
// commands.
import cli
import net
import system
import tasks
import server/listener
import server/saved_state
import ./callers
import ./complaints { Gap, Reach }
import ./incidents { database }
import ./positions { Meters }
import ./protocol
import ./replies
import ./sources { Threshold }
import ./talk { Policy }

// All writes go through the function that keeps the rules.
claim never uses saved_state.Database.change except [incidents.save]

// Each write is the one that a client's line asked for, so only staff close an incident.
claim before incidents.save(change, _) inside talk.respond {
  match change {
    :file(complaint) => protocol.parse returned :report(complaint)
    :close(id) => protocol.parse returned :close(id)
    :withdraw(id) => protocol.parse returned :withdraw(id)
    :restore(id) => protocol.parse returned :restore(id)
    :correct(id, correction) => protocol.parse returned :correct(id, correction)
  }
}

// A write isn't confirmed until it has been saved.
claim before replies.confirmed(outcome) inside talk.respond { incidents.save returned outcome }

// Complainants are counted only for a whole incident, and a count is printed only in its summary.
claim never uses callers.headcount except [incidents.State.incident]
claim never uses replies.headcount_text except [replies.summary]

// Each kind of flag is printed only by the reply that claims it's deserved.
claim never uses replies.flag_line except [replies.listing]
claim never uses replies.source_line except [replies.show]
claim never uses replies.repeat_line except [replies.repeats]

// Groups noise complaints into incidents, and flags repeat sources.
data Options is cli.Cli {
  listen: net.Address,       // where clients connect, as HOST:PORT
  data: cli.File?,           // the folder that holds the complaints (data by default)
  gap: Gap = 1h,             // the longest time between two complaints that are grouped
  distance: Meters = 150,    // the most meters between two complaints that are grouped
  threshold: Threshold = 3,  // how many incidents in thirty days make a source a repeat
}

fn serve(address: net.Address, policy: Policy) {
  has_listened = listener.serve(
    address.host,
    address.port,
    talk.options,
    port => Console.line("listening on {address.line_with_port(port)}"),
    connection => talk.handle_connection(edit connection, policy),
    talk.send_goodbye,
  )
  if not has_listened { tasks.quit(1) }
}

// The exit code is 2 for a bad option, 3 if the data is in use, 4 if it's damaged, and 1 for any
// other failure.
fn main() {
  system.private_file_modes()
  options = cli.read<Options>("noise-incidents")
  reach = Reach { gap: options.gap, distance: options.distance }
  policy = Policy { reach, threshold: options.threshold }
  folder: Path = options.data?.path() else "data"
  with saved_state.Store = database.open_in(folder, saved_state.Options {}) {
    database.upkeep().run(() => serve(options.listen, policy))
  }
}
