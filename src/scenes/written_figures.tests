// How a figure is written: its leading zeros, a red digit, or a decimal point.
import server/scenarios
import ../main { with_server }
import ../samples { Dial, Position, Tenths }
import ./clerks { asked, dialogue, send, status, store, suspect }
import ./homes { open_heavy_user, open_home, open_misheard }
import ../meters

with scenarios

// ## Red digits

test "leading zeros don't hide a red digit" {
  with_server(() => {
    open_home("ANN", "00000 00000")
    replies = dialogue("READ ANN 2026-03-01 001204 00380", ["day_tenths"])
    expect asked(replies) == "swapped day_tenths same_meter night_tenths"
    expect replies.ends_with("PROPOSE unusual ANN 2026-03-01 day 00120 night 00380")
  })
}

test "a figure with too many leading zeros stands after a no, and a short one isn't doubted" {
  with_server(() => {
    open_home("ANN")
    for (figures, questions) in [("020600 007380", "day_tenths night_tenths"), ("20600 7380", "")] {
      replies = dialogue("READ ANN 2026-03-01 {figures}")
      expect asked(replies) == questions
      expect replies.ends_with("PROPOSE usual ANN 2026-03-01 day 20600 night 07380")
    }
  })
}

test "a figure with two digits too many is refused, even if they're leading zeros" {
  with_server(() => {
    open_home("F", "00000 00000")
    for request in [
      "READ F 2026-03-01 0012345 0004567",
      "READ F 2026-03-01 00123.4 0004567",
      "READ F 2026-03-01 0000600 00380",
      "REPLACE F 2026-03-01 0012345 0004567 M2 5 00000 00000",
    ] {
      expect status(send(request)) == "ERR too_many_digits"
    }

    expect status(send("READ F 2026-03-01 1000000000 00380")) == "ERR bad_figure"
    expect dialogue("READ F 2026-03-01 00123.45 00045.67")
      .ends_with("PROPOSE unusual F 2026-03-01 day 00123 night 00045")

    replies = dialogue("READ F 2026-03-01 000600 00380")
    expect asked(replies).contains("day_tenths")
    expect replies.ends_with("PROPOSE usual F 2026-03-01 day 00600 night 00380")
  })
}

test "a red digit on one dial is suspected on the other" {
  with_server(() => {
    open_home("ANN", "02100 00000")
    report = "READ ANN 2026-03-01 27004 453"
    expect dialogue(report, ["day_tenths", "night_tenths"])
      .ends_with("PROPOSE unusual ANN 2026-03-01 day 02700 night 00045")

    replies = dialogue(report, ["day_tenths"])
    expect asked(replies) == "day_tenths night_tenths"
    expect replies.ends_with("PROPOSE usual ANN 2026-03-01 day 02700 night 00453")
  })
}

test "a meter's first figures are refused if they're longer than its dials" {
  with_server(() => {
    expect status(send("OPEN ANN 2026-01-01 M1 5 020000 07000 3000 1500")) == "ERR too_many_digits"
    open_home("ANN")

    replacement = "REPLACE ANN 2026-03-01 20600 07380 M2 5"
    for figures in ["000124 000031", "000124 3", "00012 000031"] {
      expect status(send("{replacement} {figures}")) == "ERR too_many_digits"
    }

    store("{replacement} 00012 3")
    expect dialogue("READ ANN 2026-06-01 00732 00353").contains("- use day 720 night 350\n")
  })
}

type Padding = Int where 0 <= it <= 2
type RedDigits = List<Tenths> where it.size <= 3
data ReadOut { shown: Dial, red_digits: RedDigits, extra_zeros: Padding }

test "whoever reads out every digit of the dials is offered the true figures, whatever was used" (
  digits: meters.Digits,
  dials: [ReadOut; 2],
  replaces: Bool,
) {
  var first_try = List<Text>(), words = List<Text>(), yes_to = List<Str>(), in_doubt = List<Str>()
  for i, question in ["day_tenths", "night_tenths"] {
    red = dials[i].red_digits.map(digit => "{digit}").join("")
    var word = dials[i].shown.zero_pad(digits + dials[i].extra_zeros) + red
    first_try.push(word)
    if word.size >= digits + 2 {
      // That's refused, so the clerk enters it again as the dial shows it.
      word = dials[i].shown.zero_pad(digits)
      if not red.is_empty() { word += ".{red}" }
    } else if word.size > digits {
      in_doubt.push(question)
    }

    if not red.is_empty() { yes_to.push(question) }
    words.push(word)
  }

  (verb, new_meter) = if replaces { ("REPLACE", " M2 5 0 0") } else { ("READ", "") }
  with_server(() => {
    expect send("OPEN A 2026-01-01 M1 {digits} 0 0 3000 1500") == "OK opened A"
    if first_try != words {
      expect status(send("{verb} A 2026-03-01 {first_try.join(" ")}{new_meter}"))
        == "ERR too_many_digits"
    }

    replies = dialogue("{verb} A 2026-03-01 {words.join(" ")}{new_meter}", yes_to)
    for question in in_doubt { expect asked(replies).contains(question) }
    expect replies.ends_with(
      "usual A 2026-03-01 day {dials[0].shown.zero_pad(digits)} night {dials[1].shown.zero_pad(digits)}"
    )
  })
}

// ## Decimal points

test "figures are taken as they're said, and what follows the point is neither rounded nor kept" {
  with_server(() => {
    open_home("A")
    expect send("READ A 2026-03-01 20600.4 07380.9") == """
      - last 2026-01-01 M1 day 20000 night 07000
      - expected use day 594 night 376
      - use day 600 night 380
      PROPOSE usual A 2026-03-01 day 20600 night 07380
      """
    expect send("CONFIRM").ends_with("OK stored A 2026-03-01 used day 600 night 380")
    expect send("HISTORY A").contains("- 2026-03-01 read M1 day 20600 night 07380\n")
    expect send("READ A 2026-06-01 21320.99 07730.125")
      .ends_with("- use day 720 night 350\nPROPOSE usual A 2026-06-01 day 21320 night 07730")
  })
}

test "figures with points can be swapped, and are shown by their whole kWh" {
  with_server(() => {
    open_home("B")
    expect send("READ B 2026-03-01 07450.2 20700.3")
      .ends_with("ASK swapped Is 7450 on the dial that's marked Night or Low?")
    expect send("YES") == """
      - correction: day and night are exchanged
      - use day 700 night 450
      PROPOSE usual B 2026-03-01 day 20700 night 07450
      """
    expect status(send("CONFIRM")) == "OK stored"
    expect send("HISTORY B")
      .contains("- 2026-03-01 read M1 day 20700 night 07450 entered as 7450 20700\n")
  })
}

test "if one figure is run together, only that one is asked about" {
  with_server(() => {
    open_home("C")
    expect status(send("READ C 2026-03-01 20600.4 073805")) == "ASK night_tenths"
    expect send("YES") == """
      - correction: the last digit of 73805 is dropped
      - use day 600 night 380
      PROPOSE usual C 2026-03-01 day 20600 night 07380
      """
  })
}

test "a point on one dial makes a red digit suspected on the other, however usual it looks" {
  with_server(() => {
    open_home("ANN", "02100 00000")
    report = "READ ANN 2026-03-01 2700.4 453"
    expect dialogue(report, ["night_tenths"])
      .ends_with("PROPOSE unusual ANN 2026-03-01 day 02700 night 00045")

    replies = dialogue(report)
    expect asked(replies) == "night_tenths"
    expect replies.ends_with("PROPOSE usual ANN 2026-03-01 day 02700 night 00453")
  })
}

test "no digit before a point is dropped, even if that would make the use usual" {
  with_server(() => {
    open_home("D", "00100 00050")
    replies = dialogue("READ D 2026-03-01 7004.1 4302.5")
    expect asked(replies) == "same_meter swapped"
    expect replies.ends_with(
      "- use day 6904 night 4252\nPROPOSE unusual D 2026-03-01 day 07004 night 04302"
    )
  })
}

test "figures with points can pass zero, or hide a whole turn" {
  with_server(() => {
    open_home("E", "99800 07000")
    replies = dialogue("READ E 2026-03-01 00400.7 07380.2", ["day_rollover"])
    expect asked(replies) == "same_meter day_rollover"
    expect replies.ends_with(
      "- use day 600 night 380\nPROPOSE usual E 2026-03-01 day 00400 night 07380"
    )

    open_heavy_user("A")
    expect store("READ A 2022-01-01 3000.9 3500.9", ["day_turns"])
      .ends_with("OK stored A 2022-01-01 used day 12000 night 1500")
  })
}

test "a replacement's final figures may have points, and its first figures may not" {
  with_server(() => {
    open_home("F")
    replacement = "REPLACE F 2026-03-01 20600.4 07380.9 M2 5"
    for figures in ["12.4 3.1", "12.4 3", "12 3.1"] {
      expect status(send("{replacement} {figures}")) == "ERR bad_figure"
    }

    expect send("{replacement} 00012 00003").ends_with("""
      - use day 600 night 380
      - then M2 is fitted at day 00012 night 00003
      PROPOSE usual F 2026-03-01 day 20600 night 07380
      """)
  })
}

test "a removed meter's final figures are doubted when they're read out with their points" {
  with_server(() => {
    expect send("OPEN A 2025-11-01 M1 5 0 0 3000 1500") == "OK opened A"
    store("REPLACE A 2026-01-01 00700.6 00150.2 M2 5 0 0")
    expect status(send("READ A 2026-03-01 00700.6 00150.2")) == "ASK same_meter"
    expect status(send("NO")) == "UNRESOLVED other_meter"
  })
}

test "figures with points can cast suspicion on the last reading, but can't amend it" {
  with_server(() => {
    open_misheard("G")
    report = "READ G 2026-06-01 21320.6 07730.1"
    expect asked(dialogue(report)) == "same_meter swapped day_rollover"
    expect suspect(report) == "2026-03-01"
    expect status(send("AMEND G 2026-03-01 M1 20600.4 07380.9")) == "ERR bad_figure"
  })
}

test "a figure is refused if it's too long before its point, or has any other point or a comma" {
  with_server(() => {
    open_home("H")
    for (figure, reason) in [
      ("206004.1", "too_many_digits"),
      ("020600.4", "too_many_digits"),
      ("20600.", "bad_figure"),
      (".4", "bad_figure"),
      (".", "bad_figure"),
      ("20600,4", "bad_figure"),
      ("20600.4567", "bad_figure"),
      ("20600.0000", "bad_figure"),
      ("20600.4.1", "bad_figure"),
      ("20600.-4", "bad_figure"),
      ("20600.+4", "bad_figure"),
      ("20600.4E1", "bad_figure"),
      ("-0.4", "bad_figure"),
      ("1000000000.4", "bad_figure"),
    ] {
      for figures in ["{figure} 07380.9", "20600 {figure}"] {
        expect status(send("READ H 2026-03-01 {figures}")) == "ERR {reason}"
        expect status(send("REPLACE H 2026-03-01 {figures} M2 5 0 0")) == "ERR {reason}"
      }
    }

    for numbers in ["20000.1 07000.2 3000 1500", "20000 07000 3000.5 1500"] {
      expect send("OPEN J 2026-01-01 M1 5 {numbers}")
        == "ERR bad_figure A figure is a whole number below a billion. Only those in READ, and the final ones in REPLACE, may end in a point and 1 to 3 digits."
    }
  })
}

type Places = Int where 1 <= it <= 3
type Thousandths = Int where 0 <= it <= 999
data DecimalDial { last: Position, shown: Position, fraction: Thousandths, places: Places }

test "whoever reads out both points is charged for the whole kWh on the dials, whatever was used" (
  digits: meters.Digits,
  dials: [DecimalDial; 2],
  replaces: Bool,
) {
  turn = 10.pow(digits)
  last = dials.map(it => it.last * (turn / 10_000))
  shown = dials.map(it => it.shown * (turn / 10_000))
  used = [0, 1].map(i => (shown[i] - last[i]).floor_mod(turn))
  words = [0, 1].map(i => "{shown[i]}.{dials[i].fraction.zero_pad(3)[..dials[i].places]}")

  var yes_to = List<Str>()
  for i, question in ["day_rollover", "night_rollover"] {
    if shown[i] < last[i] { yes_to.push(question) }
  }

  with_server(() => {
    expect send("OPEN A 2026-01-01 M1 {digits} {last[0]} {last[1]} 3000 1500") == "OK opened A"
    said = "A 2026-03-01 {words.join(" ")}"
    replies = dialogue(if replaces { "REPLACE {said} M2 5 0 0" } else { "READ {said}" }, yes_to)
    expect not replies.contains("_tenths") and not replies.contains("correction")
    expect send("CONFIRM UNUSUAL").ends_with("used day {used[0]} night {used[1]}")
    expect send("HISTORY A")
      .contains(" read M1 day {shown[0].zero_pad(digits)} night {shown[1].zero_pad(digits)}\n")
  })
}
