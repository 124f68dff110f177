test "how a visitor leaves goes by their sympathy, unless they were ever hurt" {
  expect parting_of([:touched, :touched, :touched, :touched, :close]) == :touched
  expect parting_of([:touched, :touched, :touched, :close]) == :close
  expect parting_of([:touched, :puzzled]) == :close
  expect parting_of([:close, :puzzled]) == :puzzled
  expect parting_of(List.filled(99, Verdict.touched) + [:hurt]) == :hurt
}
