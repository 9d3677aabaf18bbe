// Carries out a clerk's requests. A write is answered only once it's on disk.
import time { Date }
import server/rules
import ./accounts { Account, AccountId }
import ./inquiries { Inquiry, Report }
import ./meters { Reading, Usage }
import ./protocol { Request }
import ./refusal { Refusal }
import ./replies
import ./pending_changes { Amendment, PendingChange }
import ./state { State, database }

type Dialogue = idle | inquiry(Inquiry) | change(PendingChange)

// Each connection has its own.
pub type Desk { dialogue: Dialogue = :idle }

pub fn Desk.new() -> Desk { Desk {} }

pub fn Desk.drop_dialogue(edit self) { @dialogue = :idle }

pub fn Desk.respond(edit self, request: Request) -> Text {
  // **Confirmation.** No other request stores a reading or a change.
  claim if request is not :confirm(_) { Desk.confirm never called }

  // CONFIRM stores this dialogue's proposal, and only CONFIRM UNUSUAL accepts unusual use.
  claim before Inquiry.settle(inquiry, _, accepts_unusual) {
    request == :confirm(accepts_unusual) and identical(Dialogue.inquiry(inquiry), old @dialogue)
  }

  claim before PendingChange.settle(pending, _, accepts_unusual) {
    request == :confirm(accepts_unusual) and identical(Dialogue.change(pending), old @dialogue)
  }

  // Only YES or NO answers a question. It answers just one, in this dialogue, and as it was sent.
  claim before Inquiry.answer(inquiry, is_yes) {
    request == :answer(is_yes) and identical(Dialogue.inquiry(inquiry), old @dialogue)
  }

  claim before PendingChange.answer(pending, is_yes) {
    request == :answer(is_yes) and identical(Dialogue.change(pending), old @dialogue)
  }

  claim Inquiry.answer.calls.size + PendingChange.answer.calls.size <= 1

  // An answer isn't acknowledged unless the dialogue has kept it.
  claim if succeeds and request is :answer(_) {
    (any Inquiry.answer(answered, _) returned _ {
      identical(Dialogue.inquiry(answered), @dialogue)
    })
      or (any PendingChange.answer(answered, _) returned _ {
        identical(Dialogue.change(answered), @dialogue)
      })
  }

  // A dialogue begins only with a request for one, as it was sent.
  claim before Inquiry.begin(report, _) { request == :report(report) }
  claim before PendingChange.to_amend(amendment, _) { request == :amend(amendment) }
  claim before PendingChange.to_withdraw(id, date, _) { request == :withdraw(id, date) }

  match request {
    :open(id, opening, yearly) => open_account(id, opening, yearly)
    :estimate(id, until) => estimate(id, until)
    :report(report) => @begin_inquiry(report)
    :amend(amendment) => @begin_amendment(amendment)
    :withdraw(id, date) => @begin_withdrawal(id, date)
    :answer(is_yes) => @answer(is_yes)
    :confirm(accepts_unusual) => @confirm(accepts_unusual)
    :cancel => @cancel()
    :history(id) => history(id)
    :months(id) => replies.months(database.state().account(id))
    :help => replies.help()
    :quit => "OK goodbye"
  }
}

fn open_account(id: AccountId, opening: Reading, yearly: Usage) -> Text {
  account = Account.open(opening, yearly)
  database.change(rules.no_caller(), (state, _) => state.add_account(id, account))
  "OK opened {id}"
}

fn estimate(id: AccountId, until: Date) -> Text {
  added = database.change(rules.no_caller(), (state, _) => {
    state.edit_account(id, (edit account) => account.estimate_until(until))
  })

  replies.estimated(id, added)
}

fn history(id: AccountId) -> Text {
  state = database.state()
  replies.history(state.account(id), state.changes_to(id))
}

fn Desk.begin_inquiry(edit self, report: Report) -> Text {
  claim if succeeds {
    @dialogue is :inquiry(begun)
      and begun.is_about(report)
      and begun.answers.is_empty()
      and result.ends_with(replies.inquiry_reply(begun))
  }

  inquiry = Inquiry.begin(report, database.state().account(report.id))
  @dialogue = :inquiry(inquiry)
  replies.first_inquiry_reply(inquiry)
}

fn Desk.begin_amendment(edit self, amendment: Amendment) -> Text {
  claim if succeeds {
    @dialogue is :change(begun)
      and begun.amends(amendment)
      and begun.is_unanswered()
      and result == replies.change_reply(begun)
  }

  @begin_change(PendingChange.to_amend(amendment, database.state().account(amendment.id)))
}

fn Desk.begin_withdrawal(edit self, id: AccountId, date: Date) -> Text {
  claim if succeeds {
    @dialogue is :change(begun)
      and begun.withdraws(id, date)
      and begun.is_unanswered()
      and result == replies.change_reply(begun)
  }

  @begin_change(PendingChange.to_withdraw(id, date, database.state().account(id)))
}

fn Desk.begin_change(edit self, take pending: PendingChange) -> Text {
  reply = replies.change_reply(pending)
  @dialogue = :change(pending)
  reply
}

fn Desk.answer(edit self, is_yes: Bool) -> Text {
  // The clerk is shown where the dialogue now stands.
  claim if succeeds {
    match @dialogue {
      :idle => false
      :inquiry(answered) => result == replies.inquiry_reply(answered)
      :change(answered) => result == replies.change_reply(answered)
    }
  }

  match edit @dialogue {
    :idle => fail Refusal.no_question
    :inquiry(inquiry) => {
      inquiry.answer(is_yes)
      replies.inquiry_reply(inquiry)
    }
    :change(pending) => {
      pending.answer(is_yes)
      replies.change_reply(pending)
    }
  }
}

// The dialogue stays open if the save fails, so that the clerk can confirm again.
fn Desk.confirm(edit self, accepts_unusual: Bool) -> Text {
  // No account is edited but the one that the dialogue is about.
  claim before State.edit_account(_, id, _) {
    (old @dialogue is :inquiry(open) and open.id == id)
      or (old @dialogue is :change(open) and open.id == id)
  }

  // A proposal that has been stored can't be confirmed again.
  claim if succeeds { @dialogue is :idle }

  reply = match @dialogue {
    :idle => fail Refusal.no_proposal
    :inquiry(inquiry) => {
      id = inquiry.id
      entry = database.change(rules.no_caller(), (state, _) => {
        state.edit_account(id, (edit account) => inquiry.settle(edit account, accepts_unusual))
      })

      replies.stored(id, entry)
    }
    :change(pending) => {
      id = pending.id
      change = database.change(rules.no_caller(), (state, _) => {
        state.make_change(id, (edit account) => pending.settle(edit account, accepts_unusual))
      })

      replies.changed(id, change)
    }
  }

  @drop_dialogue()
  reply
}

fn Desk.cancel(edit self) -> Text {
  @drop_dialogue()
  "OK canceled"
}
