// The words that a clerk sees. A reply is any number of lines that begin with "- ", and then one
// that begins with its status.
import ./protocol { Verb }
import ./refusal { Refusal }

fn listing(details: [Text], status: Str) -> Text {
  details.map(detail => "- {detail}\n").join("") + status
}

pub fn refused(reason: Refusal) -> Text { "ERR {reason.name} {reason.message}" }

pub fn help() -> Text { listing(Verb.all.map(verb => copy verb.usage), "OK") }
