import ./meters { Usage }
import ./samples { Dial, Points, Tenths, evidence_for }

// Returns the questions that are asked of a householder who says yes to just these, and the end.
fn interview(evidence: Evidence, yes_to: [Question]) -> (List<Question>, InquiryStep) {
  var answers = Answers()
  while next_step(evidence, answers) is :ask(question, _) {
    answers[question] = yes_to.has(question)
  }

  (answers.keys(), next_step(evidence, answers))
}

fn dialogue(
  last: (Int, Int),
  entered: (Int, Int),
  yes_to: [Question],
  points: Points = Points {},
) -> Text {
  evidence = evidence_for(4, last, entered, points)
  (asked, end) = interview(evidence, yes_to)
  outcome: Text = match end {
    :propose(chosen) => "{evidence.figures(chosen).day} {evidence.figures(chosen).night}"
    else => "{end}"
  }

  "{asked.map(question => question.name).join(" ")}: {outcome}"
}

test "a usual reading raises no question, even with a dial that has never moved" {
  expect dialogue((5_000, 2_000), (5_600, 2_300), []) == ": 5600 2300"

  unused_night = Evidence {
    ..evidence_for(4, (5_000, 0), (5_600, 0)),
    expected: Usage { day: 600, night: 0 },
  }

  expect next_step(unused_night, Answers()) == :propose(explanations.all[0])
}

test "the only usual explanation is still put to the householder" {
  expect dialogue((5_000, 2_000), (2_300, 5_600), [:swapped]) == "swapped: 5600 2300"
  expect dialogue((5_000, 2_000), (56_004, 2_300), [:day_tenths])
    == "day_tenths night_tenths: 5600 2300"
  expect dialogue((9_990, 5_000), (590, 5_300), [:same_meter, :day_rollover])
    == "same_meter day_rollover: 590 5300"
}

test "questions separate a rollover, a swap and a slipped digit" {
  // Either the day dial passed zero, or the night dial did and the figures are swapped. So soon
  // after zero, 100 could also be 10.0, and a swapped 9950 could be 995.0 on a dial that passed
  // zero.
  expect dialogue((9_600, 9_500), (100, 9_950), [:same_meter, :day_rollover])
    == "same_meter day_tenths swapped day_rollover: 100 9950"
  expect dialogue((9_600, 9_500), (100, 9_950), [:same_meter, :day_tenths, :day_rollover])
    == "same_meter day_tenths swapped night_tenths day_rollover: 10 9950"
  expect dialogue((9_600, 9_500), (100, 9_950), [:same_meter, :swapped, :night_rollover])
    == "same_meter day_tenths swapped night_tenths night_rollover: 9950 100"
}

test "unusual use is proposed once the mistakes have been ruled out" {
  expect dialogue((5_000, 2_000), (5_000, 2_000), [:same_meter])
    == "same_meter swapped day_tenths night_tenths: 5000 2000"
}

test "a dial that went backwards, or another meter, gets no proposal" {
  expect dialogue((5_000, 2_000), (4_990, 2_300), [:same_meter])
    .ends_with("day_rollover: unexplained")
  expect dialogue((9_800, 5_000), (400, 5_300), []) == "same_meter: other_meter"
}

test "a figure with a point isn't asked about, and puts one without a point in doubt" {
  last = (5_000, 2_000)
  entered = (5_600, 2_300)
  expect dialogue(last, entered, [], Points { day: true, night: true }) == ": 5600 2300"
  expect dialogue(last, entered, [], Points { day: true, night: false })
    == "night_tenths: 5600 2300"
  expect dialogue(last, (56_004, 2_300), [:day_tenths], Points { day: false, night: true })
    == "day_tenths: 5600 2300"
}

test "whole turns aren't asked about for a dial that's said not to have passed zero" {
  evidence = Evidence {
    ..evidence_for(4, (9_000, 1_000), (8_000, 9_500)),
    expected: Usage { day: 12_000, night: 20_000 },
  }

  var answers: Answers = Map.of_pairs([
    (Question.same_meter, true),
    (Question.swapped, true),
    (Question.day_tenths, false),
    (Question.night_tenths, false),
  ])

  expect next_step(evidence, answers) is :ask(:day_turns, _)
  answers[:day_rollover] = false
  expect next_step(evidence, answers) is :ask(:night_turns, _)
  answers[:night_rollover] = false
  expect next_step(evidence, answers) is :propose(_)
}

type DayUse = Int where 180 <= it <= 1_820
type NightUse = Int where 80 <= it <= 920

// This plays the householder from the meter's side, without the code's idea of an explanation.
test "after usual use, true answers lead to the true figures whatever mistakes were made" (
  last: (Dial, Dial),
  used: (DayUse, NightUse),
  tenths: (Tenths?, Tenths?),
  is_swapped: Bool,
) {
  shown = Figures { day: (last.0 + used.0) % 10_000, night: (last.1 + used.1) % 10_000 }
  var said = [shown.day, shown.night], yes_to: List<Question> = [:same_meter]
  if last.0 + used.0 > 9_999 { yes_to.push(:day_rollover) }
  if last.1 + used.1 > 9_999 { yes_to.push(:night_rollover) }
  if is_swapped {
    said.swap(0, 1)
    yes_to.push(:swapped)
  }

  if tenths.0 is some(digit) {
    said[0] = said[0] * 10 + digit
    yes_to.push(:day_tenths)
  }

  if tenths.1 is some(digit) {
    said[1] = said[1] * 10 + digit
    yes_to.push(:night_tenths)
  }

  evidence = evidence_for(4, last, (said[0], said[1]))
  expect interview(evidence, yes_to).1 is :propose(chosen) and evidence.figures(chosen) == shown
}

test "whoever is caught reading out both red digits gets the true figures, whatever was used" (
  last: (Dial, Dial),
  shown: (Dial, Dial),
  tenths: (Tenths, Tenths),
) {
  evidence = evidence_for(4, last, (shown.0 * 10 + tenths.0, shown.1 * 10 + tenths.1))

  var yes_to: List<Question> = [:same_meter, :day_tenths, :night_tenths]
  if shown.0 < last.0 { yes_to.push(:day_rollover) }
  if shown.1 < last.1 { yes_to.push(:night_rollover) }

  (asked, end) = interview(evidence, yes_to)
  if asked.has(:day_tenths) or asked.has(:night_tenths) {
    expect end is :propose(chosen)
      and evidence.figures(chosen) == Figures { day: shown.0, night: shown.1 }
  }
}

test "any figures and any answers bring the dialogue to an end" (
  last: (Dial, Dial),
  entered: (u16, u16),
  yes_to: List<Question>,
) {
  evidence = evidence_for(4, last, entered)
  expect interview(evidence, yes_to).0.size <= 6
}

type Forecast = Int where 0 <= it <= 40_000

test "an answer about whole turns never reopens the figures that it was about" (
  last: (Dial, Dial),
  entered: (u16, u16),
  expected: (Forecast, Forecast),
  replies: [Bool; 8],
) {
  evidence = Evidence {
    ..evidence_for(4, last, entered),
    expected: Usage { day: expected.0, night: expected.1 },
  }

  var answers = Answers(), asked_about = List<Explanation>()
  while next_step(evidence, answers) is :ask(question, likeliest) {
    if question is :day_turns | :night_turns {
      asked_about.push(likeliest)
    } else {
      expect asked_about.is_empty()
    }

    answers[question] = question is :same_meter or replies[answers.size]
  }

  for settled in asked_about { expect next_step(evidence, answers) == :propose(settled) }
}
