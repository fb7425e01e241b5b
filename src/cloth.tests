import ./samples { cloth_of, sequence, side_by_side }
import ./template { Stripe }

test "a length is fitted only within the template's tolerance" {
  var template = side_by_side([sequence("", "five")])
  template.tolerance_cm = 1
  expect cloth_of(template, 21, 10).length_cm() == 20
  expect cloth_of(template, 24, 10).length_cm() == 25
  expect cloth_of(template, 22, 10) fails :no_fit(20)
  expect cloth_of(template, 23, 10) fails :no_fit(25)
  expect cloth_of(template, 1, 10) fails :no_fit(5)
}

test "a refusal doesn't give the ordered length as the nearest" {
  var template = side_by_side([sequence("", "five")])
  template.loom.rows_per_cm = 24
  template.tolerance_cm = 0

  // Each of these misses by one row.
  expect cloth_of(template, 181, 10) fails :no_fit(181.1)
  expect cloth_of(template, 184, 10) fails :no_fit(183.9)
}

test "a width is the nearest whole number of strips, and at least one" {
  template = side_by_side([sequence("", "ones")])
  counts = [1, 14, 15, 204, 205].map(width => cloth_of(template, 10, width).strip_count)
  expect counts == [1, 1, 2, 20, 21]
  expect cloth_of(template, 10, 204).width_cm() == 200
}

fn Cloth.patterns_across(self) -> List<Size> {
  List.filled_by(@strip_count, i => @pattern_of(i + 1))
}

test "the strips repeat across the cloth, or mirror about its middle" {
  var template = side_by_side([sequence("", "twos"), sequence("", "threes"), sequence("", "ones")])
  expect cloth_of(template, 12, 70).patterns_across() == [0, 1, 2, 0, 1, 2, 0]
  template.symmetric = true
  expect cloth_of(template, 12, 70).patterns_across() == [0, 1, 2, 0, 2, 1, 0]
  expect cloth_of(template, 12, 60).patterns_across() == [0, 1, 2, 2, 1, 0]
}

test "the right half of a symmetric cloth has its warp stripes reversed" {
  var striped = sequence("", "ones")
  striped.warp.push(Stripe { role: "edge", ends: 4 })
  var template = side_by_side([striped])
  template.symmetric = true
  template.fixed_colors["edge"] = "red"
  cloth = cloth_of(template, 10, 30)
  expect [1, 2, 3].map(number => cloth.warp_of(number)[0].color) == ["indigo", "indigo", "red"]
}
