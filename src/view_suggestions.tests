// The suggestions that she's shown, and taking them with m and a.
import ./desk { Desk, small_shop }
import ./keys { down, escape, right }
import ./samples { month_of, on }

// That many receipts of 1.00 on one paying-in slip, and two deposits that they might be.
fn long_bundle(count: Size) -> Desk {
  deposits = [on(20, Money(count), "S1", "First"), on(20, Money(count), "S1", "Second")]
  Desk.new(month_of(deposits, List.filled_by(count, at => on(4, 1, "S1", "Till{at}"))))
}

type BundleSize = Size where 2 <= it <= 30

test "equally good candidates are shown together, and she picks one" {
  var desk = Desk.new(month_of([on(4, 45)], [on(3, 45, "R1"), on(3, 45, "R2"), on(20, 45, "R3")]))
  screen = desk.press("")
  expect screen.contains("2 equally good candidates, and 1 weaker")
  expect screen.contains("▸ 11-03 R1 45.00 close dates, 1 day")
  expect screen.contains("▸ 11-03 R2 45.00 close dates, 1 day")

  expect desk.press("m").count("Equally good:") == 2
  _ = desk.press(escape)
  expect desk.marks().all(mark => mark is :blank)

  expect desk.press("m" + down + "\r").contains("M1 is a match")
  expect desk.marks() == [:label("M1"), :blank, :label("M1"), :blank]
  expect desk.press("m").contains("There's no suggestion for this line.")
}

test "a bundled deposit is found and matched" {
  var desk = small_shop()
  screen = desk.press("")
  expect screen.contains("▸ 1,000.00 + 250.00 bundle, 1 day")
  expect screen.contains("│▸ 11-03 R2 Bo 250.00 │")
  expect desk.press(right + down).contains("▸ 1,000.00 + 250.00 = 11-04 Deposit 1,250.00")
  expect desk.press("m\r").count("✓M1") == 3
}

test "a long bundle doesn't hide an equally good one, and can be read to its end" {
  var desk = long_bundle(20)
  expect desk.press(right + "m").count("Equally good:") == 2
  expect desk.press("\t" + down.repeat(20)).contains("2026-11-04 S1 Till19 1.00")
}

test "every line of a bundle of any size can be seen, and Enter takes the one that was read" (
  count: BundleSize,
) {
  var desk = long_bundle(count)
  deposit = each(0, 1)
  var seen = desk.press(right + "m" + down.repeat(deposit))
  expect seen.count("Equally good:") == 2

  if seen.contains("Tab") {
    _ = desk.press("\t")
    for _ in 0..count { seen.add(desk.press(down)) }
  }

  for at in 0..count { expect seen.contains("2026-11-04 S1 Till{at} 1.00") }
  _ = desk.press("\r")
  expect desk.marks()[deposit] == :label("M1") and desk.marks()[1 - deposit] == :blank
}

test "the screen says when a search for bundles was cut short" {
  var desk = Desk.new(month_of([on(5, 30)], List.filled(40, on(4, 10))))
  expect desk.press("").contains("100 equally good candidates (there may be more)")
}

test "a makes the clear matches" {
  var desk = small_shop()
  expect desk.press("a").contains("Made 1 clear match.")
  expect desk.marks() == [:blank, :label("M1"), :blank, :blank, :label("M1")]
}
