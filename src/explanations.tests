import ./samples { Points, evidence_for }

// Returns the figures under each usual explanation.
fn usual(last: (Int, Int), entered: (Int, Int)) -> List<(Int, Int)> {
  case = evidence_for(5, last, entered)
  all
    .filter(it => case.is_usual(it))
    .map(it => (Int(case.figures(it).day), Int(case.figures(it).night)))
}

expect Set.of(all).size == 8

test "history singles out a rollover, a swap, a slipped digit, or all three at once" {
  expect usual((20_000, 7_000), (20_600, 7_300)) == [(20_600, 7_300)]
  expect usual((99_990, 7_000), (590, 7_300)) == [(590, 7_300)]
  expect usual((20_000, 7_000), (7_300, 20_600)) == [(20_600, 7_300)]
  expect usual((20_000, 7_000), (206_004, 7_300)) == [(20_600, 7_300)]
  expect usual((20_000, 7_000), (20_600, 73_009)) == [(20_600, 7_300)]
  expect usual((99_990, 7_000), (73_009, 590)) == [(590, 7_300)]
}

test "history can leave two explanations, or none" {
  expect usual((0, 0), (500, 400)) == [(500, 400), (400, 500)]
  expect usual((99_800, 7_000), (400, 7_300)) == [(400, 7_300), (40, 7_300)]
  expect usual((20_000, 7_000), (19_999, 7_300)) == []
}

test "no explanation drops a digit from a figure that had a point, swapped or not" {
  case = evidence_for(5, (0, 0), (7_004, 4_302), Points { day: true, night: false })
  expect all.filter(it => case.is_possible(it)).map(it => case.figures(it)) == [
    Figures { day: 7_004, night: 4_302 },
    Figures { day: 4_302, night: 7_004 },
    Figures { day: 7_004, night: 430 },
    Figures { day: 430, night: 7_004 },
  ]
}

test "figures may be from a label with a digit too many, unless that figure had a point" {
  points = Points { day: each(false, true), night: each(false, true) }
  case = evidence_for(5, (0, 0), (1_507, 700), points)
  label = Reading { ..case.last, figures: Figures { day: 700, night: 150 } }
  expect Evidence { ..case, removed: [label] }.may_be_from_label() == not points.day
}

test "either dial may be the one that went all the way round" {
  for (day, night) in [(120_000, 600), (600, 120_000)] {
    case = Evidence {
      ..evidence_for(5, (0, 0), (min(day, 70_000), min(night, 70_000))),
      expected: Usage { day, night },
    }

    expect not case.is_usual(all[0])
    expect Evidence {
      ..case,
      expected: Usage { day: min(day, 119_999), night: min(night, 119_999) },
    }.is_usual(all[0])
  }
}
