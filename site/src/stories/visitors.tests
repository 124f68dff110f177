import ../helpers/stories { words_of }

test "a seed always brings the same three visitors, each with their own name and story" (
  seed: u32,
) {
  day = each(week.workdays)
  visitors = visitors_on(day, seed)
  expect visitors == visitors_on(day, seed)
  expect Set.of(visitors.map(visitor => visitor.name)).size == 3
  expect Set.of(visitors.map(visitor => words_of(visitor.script.lines[1]))).size == 3
}

test "another seed brings other visitors" {
  day = each(week.workdays)
  expect visitors_on(day, 0) != visitors_on(day, 1)
}
