import ./trees { DiameterMm, HeightCm }

const tree = Trunk { diameter_mm: 300, height_cm: 1930, bend_mm: 0 }

fn refusal(formula: Str) -> Text {
  _ = Taper.parse(formula, 0) catch mistake { return mistake.message }
  "accepted"
}

test "a formula's terms may come in any order, with or without spaces and coefficients" {
  expected: [Millionths; 6] = [0, 2_100_000, -2_200_000, 1_250_000, 0, 0]
  formula = each("2.1x - 2.2x^2 + 1.25x^3", "-2.2 x^2+1.25x^3+2.1x^1", " +2.1x-2.2x^2+1.25x^3 ")
  expect Taper.parse(formula, 0).coefficients == expected
  expect Taper.parse("0.000001 + x^5", 0).coefficients == [1, 0, 0, 0, 0, 1_000_000]
}

test "a formula that can't be read is refused" {
  formula = each("", "x +", "x^6", "x^", "x2", "y", "1001x", "0.0000001x", "1 2x", "--x", "x^-1")
  expect refusal(formula).contains("isn't a term")
  expect refusal("x + 2x") == "there are two terms in x^1"
}

test "a formula that isn't the shape of a trunk is refused" {
  expect refusal("x - x^2") == "the trunk doesn't narrow toward its tip near x = 0.50"
  expect refusal(each("1", "0", "1 - x")) == "the trunk doesn't narrow toward its tip near x = 0.00"
  expect refusal("x - 0.1") == "the trunk is thinner than nothing at its tip"
}

test "a cone is two thirds as wide a third of the way from breast height to its tip" {
  cone = Taper.parse("x", 0)
  expect cone.diameter_mm(tree, 730) == 200
  expect cone.diameter_mm(tree, 731) == 199
  expect cone.diameter_mm(tree, 1930) == 0
  expect Taper.parse("x", 50).diameter_mm(tree, 730) == 190
}

test "every formula gives the measured diameter at breast height" (
  diameter_mm: DiameterMm,
  height_cm: HeightCm,
) {
  taper = Taper { coefficients: [0, 2_100_000, -2_200_000, 1_250_000, 7, 9], bark_permille: 0 }
  expect taper.diameter_mm(Trunk { diameter_mm, height_cm, bend_mm: 0 }, 130) == diameter_mm
}

test "the largest numbers fit" {
  taper = Taper.parse("1000 + 1000x + 1000x^2 + 1000x^3 + 1000x^4 + 1000x^5", 0)
  expect taper.diameter_mm(Trunk { diameter_mm: 10_000, height_cm: 12_000, bend_mm: 0 }, 0)
    == 10_274

  squat = Trunk { diameter_mm: 10_000, height_cm: 131, bend_mm: 0 }
  expect Taper.parse("x^5", 0).diameter_mm(squat, 0) == 10_000 * 131.pow(5)
}

test "a cone can swell by next to nothing, and a formula that nearly cancels by any amount" {
  expect Taper.parse("x", 0).most_swelling(1930) == 12
  expect Taper.parse("x^5", 0).most_swelling(131) == unlimited
}
