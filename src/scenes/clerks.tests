// What a clerk does in a scene: sending lines, answering questions and confirming.
import server/scenarios { write_bytes }

// Sends a line on the named connection, which stays open. The reply is empty if there wasn't one.
pub fn send_as(clerk: Str, line: Str) -> Text {
  write_bytes(clerk, "{line}\n", 10s).bytes().utf8_lossy().trim_end()
}

pub fn send(line: Str) -> Text { send_as("clerk", line) }

// Returns the first two words of a reply's last line, such as "ERR exists".
pub fn status(reply: Str) -> Text {
  (reply.lines().last() else "").words().list().first_items(2).join(" ")
}

// Sends a request, says yes to `same_meter` and to these questions, and no to the rest. Returns all
// the replies.
pub fn dialogue(request: Str, yes_to: [Str] = []) -> Text {
  var replies = send(request)
  while status(replies).strip_prefix("ASK ") is some(question) {
    answer = if question == "same_meter" or yes_to.has(question) { "YES" } else { "NO" }
    replies += "\n{send(answer)}"
  }

  replies
}

// Returns the names of the questions in some replies, in order.
pub fn asked(replies: Str) -> Text {
  replies.lines().filter_map(line => status(line).strip_prefix("ASK ").map(it => copy it)).join(" ")
}

// Returns the suspect that's named just before a dialogue ends unexplained, if any.
pub fn suspect(request: Str, yes_to: [Str] = []) -> Text? {
  replies = dialogue(request, yes_to)
  expect status(replies) == "UNRESOLVED unexplained"
  lines = replies.lines()
  lines[lines.size - 2].strip_prefix("- suspect ").map(date => copy date)
}

// Goes through a dialogue, and returns the reply to confirming it. Unless the caller foresees a
// doubt, by either of the last two arguments, the request has to be usual and raise no question.
pub fn store(request: Str, yes_to: [Str] = [], is_doubted: Bool = false) -> ignorable Text {
  replies = dialogue(request, yes_to)
  is_usual = status(replies) == "PROPOSE usual"
  if yes_to.is_empty() and not is_doubted { expect is_usual and asked(replies) == "" }

  reply = send(if is_usual { "CONFIRM" } else { "CONFIRM UNUSUAL" })
  expect status(reply) == match request.cut(' ').0 {
    "AMEND" => "OK amended"
    "WITHDRAW" => "OK withdrawn"
    else => "OK stored"
  }

  reply
}
