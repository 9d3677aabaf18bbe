// Handles one clerk's connection: it reads each line and sends the reply.
import error
import net
import time
import server/listener
import ./desk { Desk }
import ./protocol
import ./refusal { Refusal }
import ./replies

const max_line_size = 1_024

// The server doesn't know the household's time zone, and none is further ahead of UTC than this.
const furthest_zone_ahead = 14h

pub const options: listener.Options = listener.Options {
  idle_timeout: 30m,  // A householder may have to go and look at the meter.
  shutdown_timeout: 4s,
}

data Reply { text: Text, is_last: Bool }

pub fn handle_connection(edit connection: listener.Connection) {
  // Each request is a line that the clerk sent.
  claim before respond(_, bytes) {
    last listener.Connection.read_line returned line and line == bytes
  }

  // No line is carried out twice, so one YES can't answer two questions.
  claim before respond(_, _) {
    after respond returned _ { listener.Connection.read_line called }
      and after respond failed _ { listener.Connection.read_line called }
  }

  var clerk = Desk.new()
  loop {
    connection.mark_idle()  // A shutdown doesn't wait for a connection that is between requests.
    line = connection.read_line(max_line_size)
    if line.trim().is_empty() { continue }

    reply = respond(edit clerk, line) catch e {
      match e {
        // After an unknown command, the client may be speaking another protocol.
        Refusal(reason) => Reply { text: replies.refused(reason), is_last: reason is :unknown }
        error.Error(failure) => report_failed_save(failure)
      }
    }

    connection.send("{reply.text}\n")
    if reply.is_last { return }
  }
}

fn respond(edit clerk: Desk, bytes: [u8]) -> Reply {
  // The desk carries out this line's request, at most once, and no other.
  claim before Desk.respond(_, request) {
    last protocol.parse returned parsed and parsed == request
  }

  claim before protocol.parse(line, _) {
    last protocol.split_line(split) returned words and split == bytes and words == line
  }

  claim Desk.respond.calls.size <= 1

  line = protocol.split_line(bytes)

  // This comes before parsing, so that a CONFIRM after a refused request can't store an earlier
  // proposal.
  if line.verb is :read | :replace | :amend | :withdraw { clerk.drop_dialogue() }

  request = protocol.parse(line, time.date(Clock.now() + furthest_zone_ahead))
  Reply { text: clerk.respond(request), is_last: request is :quit }
}

fn report_failed_save(failure: error.Error) -> Reply {
  Log.line("can't save a change: {failure}")
  text: Text = if failure.had_no_effect() {
    "ERR not_saved Nothing was stored. Try again later."
  } else {
    "ERR uncertain That may or may not have been stored. Check before you try again."
  }

  Reply { text, is_last: false }
}

pub fn send_goodbye(socket: net.Conn, reason: listener.EndReason) {
  match reason {
    :full => _ = Net.write(socket, "ERR busy The desk is full. Try again later.\n")
    :too_long => _ = Net.write(socket, "ERR too_long That line is too long.\n")
    :draining | :idle | :stopped(_) | :closed | :aborted => {}
  }
}
