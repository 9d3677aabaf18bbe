// Carries out a clerk's requests. A write is answered only once it's on disk.
import server/rules
import ./accounts { Account }
import ./protocol { Request }
import ./replies
import ./state { database }

pub fn respond(request: Request) -> Text {
  match request {
    :open(id, opening, yearly) => {
      account = Account.open(opening, yearly)
      database.change(rules.no_caller(), (state, _) => state.add_account(id, account))
      "OK opened {id}"
    }
    :help => replies.help()
    :quit => "OK goodbye"
  }
}
