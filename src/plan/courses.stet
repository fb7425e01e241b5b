// The order in which a plan's sections are woven, and the rows that they come to.
part of plan

// One weaving of a section, across the whole cloth.
data Course { section: Size, is_foot: Bool }

fn Plan.courses(self) -> List<Course> {
  claim every course in result { course.section < @section_rows.size }
  claim result == @head_to_foot()

  spec head = forward(0, @border_size)
  spec body = forward(@border_size, @section_rows.size)
  var courses = List<Course>()
  for section in 0..@border_size {
    invariant courses == forward(0, section)

    courses.push(Course { section, is_foot: false })
  }

  for done in 0..@repeats {
    invariant courses == head + repeated(body, done)

    for section in @border_size..@section_rows.size {
      invariant courses == head + repeated(body, done) + forward(@border_size, section)

      courses.push(Course { section, is_foot: false })
    }
  }

  for section in reverse 0..@border_size {
    invariant courses == head + repeated(body, @repeats) + backward(section, @border_size)

    courses.push(Course { section, is_foot: true })
  }

  courses
}

pub fn Plan.rows(self) -> Int {
  claim result == @heights().sum()

  @courses().map(course => Int(@section_rows[course.section])).sum()
}

// The rest says what a strip has from head to foot, for the claims here and elsewhere.

// The head's border, each repeat of the body, and then the border in reverse.
spec fn Plan.head_to_foot(self) -> [Course] {
  forward(0, @border_size)
    + repeated(forward(@border_size, @section_rows.size), @repeats)
    + backward(0, @border_size)
}

spec fn forward(from: Size, to: Size) -> [Course] {
  range_list(from, to).map(section => Course { section, is_foot: false })
}

spec fn backward(from: Size, to: Size) -> [Course] {
  range_list(from, to).reversed().map(section => Course { section, is_foot: true })
}

spec fn repeated(courses: [Course], times: Int) -> [Course] {
  if times <= 0 { [] } else { repeated(courses, times - 1) + courses }
}

// The rows of each section of the cloth, from head to foot.
pub spec fn Plan.heights(self) -> [Int] {
  @head_to_foot().map(course => if course.section < @section_rows.size {
    Int(@section_rows[course.section])
  } else {
    0
  })
}

// The row that each of those starts on.
pub spec fn Plan.section_starts(self) -> [Int] {
  range_list(0, @heights().size).map(k => 1 + @heights()[..k].sum())
}

spec fn Pattern.pieces_in(self, course: Course) -> [Piece] {
  pieces = @sections.get(course.section) else return []
  if course.is_foot { pieces_backward(pieces) } else { pieces }
}

// The pieces of each section of a strip, from head to foot.
pub spec fn Plan.sections_of(self, pattern: Pattern) -> [[Piece]] {
  @head_to_foot().map(course => pattern.pieces_in(course))
}

pub spec fn Plan.pieces_in(self, pattern: Pattern) -> [Piece] {
  @sections_of(pattern).flat_map(pieces => pieces)
}
