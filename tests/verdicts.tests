import arrangement { Arrangement, Condition, Fraction, Range, UnknownLabel }
import big { Integer }
import ./helpers {
  Figure, Frame, Wishes, arrange, arrange_shuffled, conditions_on, labeled, workshop,
}
import ./model { expect_sample, is_met_at, system_of }

fn answer(plane: Arrangement, range: Range, conditions: [Condition]) -> Text {
  match plane.verdict(range, conditions) {
    :possible(sample) => "{sample}"
    :impossible(reason) => "not {reason.map(((label, how)) => "{label} {how.name}").join(", ")}"
  }
}

test "the workshop can be over on hours alone, unless it's limited to five whole chairs" {
  (plane, zero) = (workshop(), Fraction(0))
  wanted: List<Condition> = [("wood", :at_most), ("hours", :greater), ("space", :at_most)]
  expect answer(plane, Range(zero, none, zero), wanted) == "(4, 4/3)"
  expect answer(plane, Range(zero, none, zero, is_whole: true), wanted) == "(6, 0)"
  expect answer(plane, Range(zero, Fraction(5), zero, is_whole: true), wanted)
    == "not wood at_most, hours greater"
}

test "the workshop can't be over on wood alone" {
  expect answer(workshop(), Range(), [("wood", :greater), ("hours", :at_most), ("space", :at_most)])
    == "not wood greater, hours at_most, space at_most"
}

test "a range with no point needs no reason" {
  range = Range(Fraction(1, 3), Fraction(2, 3), is_whole: true)
  expect workshop().verdict(range, []) == :impossible([])
  expect workshop().verdict(range, [("wood", :less), ("wood", :greater)]) == :impossible([])
}

test "an unknown label is refused, even if the rest is impossible" {
  range = Range(Fraction(1, 3), Fraction(2, 3), is_whole: each(false, true))
  expect workshop()
    .verdict(range, [("wood", :less), ("wood", :greater), ("paint", :less)]) fails UnknownLabel {
      label: "paint",
    }
}

test "labels on one line are each read by their own equation" {
  plane = labeled([("cap", 1, 0, 3), ("floor", -2, 0, -6)])
  expect answer(plane, Range(), [("cap", :at_most), ("floor", :at_most)]) == "(3, 0)"
  expect answer(plane, Range(), [("cap", :at_most), ("floor", :less)])
    == "not cap at_most, floor less"
}

test "a label may come more than once, and a reason doesn't repeat it for nothing" {
  expect answer(workshop(), Range(), [("hours", :at_most), ("hours", :at_least)]) == "(0, 5)"
  expect answer(workshop(), Range(), [("hours", :less), ("hours", :less), ("hours", :equal)])
    == "not hours less, hours equal"
}

test "a line may have no whole point" {
  var plane = labeled([("mix", 1, 2, 1)])
  expect answer(plane, Range(), [("mix", :equal)]) == "(0, 1/2)"
  expect answer(plane, Range(is_whole: true), [("mix", :equal)]) == "(1, 0)"

  plane.add("even", 2, 4, 1)
  expect answer(plane, Range(), [("even", :equal)]) == "(0, 1/4)"
  expect answer(plane, Range(is_whole: true), [("even", :equal)]) == "not even equal"
}

test "a sliver's first whole point can be very far out" {
  n = 1_000_000_000_000_000_000
  plane = labeled([("low", -1, 1, 0), ("high", -(n + 1), n, 0)])
  inside: List<Condition> = [("low", :greater), ("high", :less)]
  expect answer(plane, Range(is_whole: true), inside) == "({n + 1}, {n + 2})"
  expect answer(plane, Range(is_whole: true), [("low", :greater), ("high", :at_most)])
    == "({n}, {n + 1})"
  expect answer(plane, Range(highest_x: Fraction(n), is_whole: true), inside)
    == "not low greater, high less"
}

test "a reason for whole points can need four conditions" {
  plane = labeled([("a", 1, 1, 0), ("b", 1, 1, 2), ("c", 1, -1, -1), ("d", 1, -1, 1)])
  diamond: List<Condition> = [("a", :greater), ("b", :less), ("c", :greater), ("d", :less)]
  expect answer(plane, Range(), diamond) == "(0, 1/2)"
  expect plane.verdict(Range(is_whole: true), diamond) == :impossible(diamond)
}

test "a range's limits may be far beyond any Int" {
  huge = Integer.from_int(10).pow(300)
  (low, high) =
    (Fraction.of_big(huge, Integer.from_int(3)), Fraction.of_big(huge, Integer.from_int(1)))
  plane = labeled([("mix", 1, 2, 1)])
  x = "3".repeat(299) + "5"
  y = "-1" + "6".repeat(298) + "7"
  expect answer(plane, Range(low, high, is_whole: true), [("mix", :equal)]) == "({x}, {y})"
}

// Ratios of Fibonacci numbers have the longest continued fractions.
test "a range's limits may agree for thousands of digits" {
  var a = Integer.from_int(1), b = Integer.from_int(1)
  for _ in 0..10_000 { (a, b) = (b, a.add(b)) }
  (high, low) = (Fraction.of_big(a, b), Fraction.of_big(b, a.add(b)))
  expect answer(workshop(), Range(low, high), []) == "({high}, 0)"
}

fn is_in_order_within(some_of: [Condition], all_of: [Condition]) -> Bool {
  var found = 0
  for condition in all_of {
    if some_of.get(found) == condition { found += 1 }
  }

  found == some_of.size
}

test "a verdict agrees with elimination, and a reason has nothing to spare" (
  figure: Figure,
  frame: Frame,
  wishes: Wishes,
) {
  set_time_limit(120s)
  rows = figure.at_each_scale()
  plane = arrange(rows)
  (range, conditions) = (frame.range(plane, each(false, true)), conditions_on(rows, wishes))
  match plane.verdict(range, conditions) {
    :possible(sample) => expect_sample(system_of(rows, range, conditions), range.is_whole, sample)
    :impossible(reason) => {
      expect is_in_order_within(reason, conditions)
      expect_sample(system_of(rows, range, reason), range.is_whole, none)
      for at in 0..reason.size {
        rest = reason[..at] + reason[at + 1..]
        expect plane.verdict(range, rest) is :possible(sample)
          and is_met_at(system_of(rows, range, rest), sample)
      }
    }
  }
}

// Skewing takes whole points to whole points, and takes the nearby ones out of the model's reach.
test "a huge change of coordinates changes no reason" (figure: Figure, wishes: Wishes) {
  (rows, range) = (figure.at_scale(:small), Range(is_whole: each(false, true)))
  conditions = conditions_on(rows, wishes)
  plain = arrange(rows).verdict(range, conditions)
  skewed = arrange(figure.at_scale(:skewed)).verdict(range, conditions)
  expect plain == skewed or (plain is :possible(_) and skewed is :possible(_))
}

test "the order of the lines changes no verdict" (
  figure: Figure,
  frame: Frame,
  wishes: Wishes,
  seed: u64,
) {
  set_time_limit(120s)
  rows = figure.at_each_scale()
  plane = arrange(rows)
  (range, conditions) = (frame.range(plane, each(false, true)), conditions_on(rows, wishes))
  expect arrange_shuffled(rows, seed).verdict(range, conditions) == plane.verdict(range, conditions)
}
