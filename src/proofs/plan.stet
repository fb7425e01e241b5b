// Why counting each section's units once, and multiplying, gives the units from head to foot.
part of plan

// The units in the sections before `end`, counting each section as often as it's woven.
spec fn Plan.units_before(self, sections: [List<Piece>], end: Int, figure: Int) -> Int {
  if not 0 < end <= sections.size { return 0 }
  times = if end <= @border_size { 2 } else { @repeats }
  @units_before(sections, end - 1, figure) + times * @units_in(sections[end - 1], figure)
}

spec fn Plan.units_over(self, pattern: Pattern, courses: [Course], figure: Int) -> Int {
  courses.sum(course => @units_in(pattern.pieces_in(course), figure))
}

proof fn units_add_up(plan: Plan, pattern: Pattern, figure: Int) {
  require pattern.sections.size == plan.section_rows.size
  claim plan.units_in(plan.pieces_in(pattern), figure)
    == plan.units_before(pattern.sections, pattern.sections.size, figure)

  units_of_courses(plan, pattern, plan.head_to_foot(), figure)
  units_of_repeats(
    plan,
    pattern,
    forward(plan.border_size, plan.section_rows.size),
    plan.repeats,
    figure,
  )
  units_of_borders(plan, pattern, plan.border_size, figure)
  units_of_body(plan, pattern, plan.section_rows.size, figure)
}

proof fn units_of_courses(plan: Plan, pattern: Pattern, courses: [Course], figure: Int) {
  claim plan.units_in(
    courses.map(course => pattern.pieces_in(course)).flat_map(pieces => pieces),
    figure,
  ) == plan.units_over(pattern, courses, figure)
}

proof fn units_of_repeats(plan: Plan, pattern: Pattern, body: [Course], times: Size, figure: Int) {
  claim plan.units_over(pattern, repeated(body, times), figure)
    == times * plan.units_over(pattern, body, figure)

  if times > 0 { units_of_repeats(plan, pattern, body, times - 1, figure) }
}

proof fn units_of_borders(plan: Plan, pattern: Pattern, end: Size, figure: Int) {
  require end <= plan.border_size < pattern.sections.size
  claim plan.units_over(pattern, forward(0, end), figure)
      + plan.units_over(pattern, backward(0, end), figure)
    == plan.units_before(pattern.sections, end, figure)

  if end > 0 {
    units_of_borders(plan, pattern, end - 1, figure)
    prove forward(0, end) == forward(0, end - 1) + [Course { section: end - 1, is_foot: false }]
    prove backward(0, end) == [Course { section: end - 1, is_foot: true }] + backward(0, end - 1)
    prove plan.units_in(pieces_backward(pattern.sections[end - 1]), figure)
      == plan.units_in(pattern.sections[end - 1], figure)
  }
}

proof fn units_of_body(plan: Plan, pattern: Pattern, end: Size, figure: Int) {
  require plan.border_size <= end <= pattern.sections.size
  claim plan.units_before(pattern.sections, plan.border_size, figure)
      + plan.repeats * plan.units_over(pattern, forward(plan.border_size, end), figure)
    == plan.units_before(pattern.sections, end, figure)

  if end > plan.border_size { units_of_body(plan, pattern, end - 1, figure) }
}
