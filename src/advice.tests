import ./drawing { examined, row_line, speck }

fn advice_on(scans: [Scan]) -> Advice { advise(scans, dirt.find(scans, 3), 1) }

fn clipped(label: Str, shadows: Size, highlights: Size) -> Scan {
  Scan { ..examined(label, []), clipped: clipping.Clipping { shadows, highlights } }
}

test "dirt and clipping are worth a rescan, and damage isn't" {
  expect advice_on([
    examined("A 1 left", [speck(50, 50), row_line(100)]),
    examined("A 2 right", [speck(90, 90), row_line(100)]),
    examined("B 1 left", [speck(50, 50)]),
    clipped("B 2 right", 2400, 2400),
    clipped("C 1 left", 2401, 0),
    clipped("C 2 right", 0, 2401),
  ]) == Advice { rescan: [0, 2, 4, 5], by_eye: [], keep: [] }
}

test "one good scan is enough, whether it came first or last" {
  (good, bad) = (clipped("A 1 left", 0, 0), clipped("A 1 right", 9000, 0))
  other = clipped("B 1 left", 0, 0)
  expect advice_on([bad, good, other]) == Advice { rescan: [], by_eye: [], keep: [1] }
  expect advice_on([good, good, bad, other]) == Advice { rescan: [], by_eye: [], keep: [1] }
  expect advice_on([good, good, other]) == Advice { rescan: [], by_eye: [], keep: [] }
}

test "a flawless rescan with no other strip in its slot has to be checked by eye" {
  (clean, bad) = (clipped("A 1 left", 0, 0), clipped("A 1 right", 9000, 0))
  expect advice_on([bad, clean]) == Advice { rescan: [], by_eye: [1], keep: [] }
  expect advice_on([clean, clean, bad]) == Advice { rescan: [], by_eye: [1], keep: [] }
  expect advice_on([clean, clean]) == Advice { rescan: [], by_eye: [], keep: [] }
}

test "a negative with several flawed scans is listed once" {
  expect advice_on([clipped("A 1 left", 9000, 0), clipped("A 1 left", 0, 9000)]).rescan == [1]
}
