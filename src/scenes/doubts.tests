// The questions about a doubtful reading, and where their answers lead.
import server/scenarios
import ../main { with_server }
import ./clerks { asked, dialogue, send, status }
import ./homes { only_the_opening, open_home }

with scenarios

test "swapped figures with a slipped digit are corrected, but stored only when they're confirmed" {
  with_server(() => {
    open_home("ANN")
    expect send("READ ANN 2026-03-01 7450 207003")
      .ends_with("ASK swapped Is 7450 on the dial that's marked Night or Low?")
    expect status(send("CONFIRM UNUSUAL")) == "ERR no_proposal"
    expect send("YES")
      == "ASK night_tenths Is the last digit of 207003 red, or after a decimal point?"
    expect send("YES") == "ASK day_tenths Is the last digit of 7450 red, or after a decimal point?"
    expect send("NO") == """
      - correction: day and night are exchanged
      - correction: the last digit of 207003 is dropped
      - use day 700 night 450
      PROPOSE usual ANN 2026-03-01 day 20700 night 07450
      """
    expect status(send("YES")) == "ERR no_question"
    expect send("HISTORY ANN") == only_the_opening

    expect status(send("CONFIRM")) == "OK stored"
    expect send("HISTORY ANN").contains("read M1 day 20700 night 07450 entered as 7450 207003\n")
  })
}

test "a dial that passed zero is counted through zero" {
  with_server(() => {
    open_home("ANN", "99950 7000")
    expect send("READ ANN 2026-03-01 00650 7450")
      .ends_with("ASK same_meter Are these figures from the meter with the serial M1?")
    expect send("YES")
      == "ASK day_rollover The day dial was at 99950. Has it passed 99999 and begun again from zero?"
    expect send("YES").starts_with("- the day dial passed zero\n")
    expect send("CONFIRM").ends_with("used day 700 night 450")
  })
}

test "each question and each finding names its own dial, with that dial's figure" {
  with_server(() => {
    open_home("ANN", "99950 99800")
    expect status(send("READ ANN 2026-03-01 002508 006503")) == "ASK same_meter"
    for question in [
      "swapped Is 2508 on the dial that's marked Night or Low?",
      "day_tenths Is the last digit of 2508 red, or after a decimal point?",
      "night_tenths Is the last digit of 6503 red, or after a decimal point?",
      "day_rollover The day dial was at 99950. Has it passed 99999 and begun again from zero?",
      "night_rollover The night dial was at 99800. Has it passed 99999 and begun again from zero?",
    ] {
      expect send("YES") == "ASK {question}"
    }

    expect send("YES") == """
      - correction: day and night are exchanged
      - correction: the last digit of 2508 is dropped
      - correction: the last digit of 6503 is dropped
      - the day dial passed zero
      - the night dial passed zero
      - use day 700 night 450
      PROPOSE usual ANN 2026-03-01 day 00650 night 00250
      """
  })
}

test "a rollover of the night dial alone is asked about and reported as the night dial's" {
  with_server(() => {
    expect send("OPEN ANN 2026-01-01 M1 7 20000 9999990 3000 1500") == "OK opened ANN"
    expect status(send("READ ANN 2026-03-01 20700 440")) == "ASK same_meter"
    expect send("YES")
      == "ASK night_rollover The night dial was at 9999990. Has it passed 9999999 and begun again from zero?"
    expect send("YES") == """
      - the night dial passed zero
      - use day 700 night 450
      PROPOSE usual ANN 2026-03-01 day 0020700 night 0000440
      """
  })
}

test "a household that was away can have its unusual use confirmed as such" {
  with_server(() => {
    open_home("ANN")
    replies = dialogue("READ ANN 2026-03-01 20010 7000")
    expect asked(replies) == "same_meter swapped day_tenths night_tenths"
    expect status(replies) == "PROPOSE unusual"
    expect status(send("CONFIRM")) == "ERR unusual"
    expect status(send("CONFIRM UNUSUAL")) == "OK stored"
  })
}

test "figures that nothing explains can't be confirmed" {
  with_server(() => {
    open_home("ANN")
    report = "READ ANN 2026-03-01 19990 7450"
    for is_same_meter in [false, true] {
      if is_same_meter {
        replies = dialogue(report)
        expect asked(replies) == "same_meter swapped day_tenths night_tenths day_rollover"
        expect status(replies) == "UNRESOLVED unexplained"
      } else {
        expect status(send(report)) == "ASK same_meter"
        expect status(send("NO")) == "UNRESOLVED other_meter"
      }

      expect status(send("YES")) == "ERR no_question"
      expect status(send("CONFIRM UNUSUAL")) == "ERR no_proposal"
    }

    expect send("HISTORY ANN") == only_the_opening
  })
}

test "a dial that's lower is only taken to have passed zero if the householder says that it did" {
  with_server(() => {
    open_home("ANN")
    for (figures, question) in [("19990 7450", "day_rollover"), ("20700 6990", "night_rollover")] {
      report = "READ ANN 2026-03-01 {figures}"
      (denied, agreed) = (dialogue(report), dialogue(report, [question]))
      expect asked(denied) == "same_meter swapped day_tenths night_tenths {question}"
      expect asked(agreed) == asked(denied)
      expect status(denied) == "UNRESOLVED unexplained"
      expect status(agreed) == "PROPOSE unusual"
    }
  })
}
