import ../helpers/robots { robot_posed }
import ./expression { Expression }

fn mostly_touched(touched: Size, others: [Verdict]) -> List<Verdict> {
  List.filled(touched, Verdict.touched) + others
}

test "sympathy is the share of the points, rounded down, and never below nothing" {
  expect sympathy([:touched, :close, :puzzled]) == 50
  expect sympathy([:touched, :touched, :hurt]) == 33
  expect sympathy([:close, :hurt]) == 0
  expect sympathy([]) == 0
}

test "the stars come at 50, 70 and 90 percent" {
  expect stars(mostly_touched(24, [:close] + List.filled(25, Verdict.puzzled))) == 0
  expect stars(mostly_touched(1, [:puzzled])) == 1
  expect stars(mostly_touched(9, List.filled(4, Verdict.puzzled))) == 1
  expect stars(mostly_touched(7, [:puzzled, :puzzled, :puzzled])) == 2
  expect stars(mostly_touched(8, [:puzzled])) == 2
  expect stars(mostly_touched(9, [:puzzled])) == 3
}

test "one hurt visitor holds a fine day to one star" {
  expect stars(mostly_touched(99, [:hurt])) == 1
}

test "a day's rating counts every visitor, and one hurt glance among them costs two stars" {
  beaming = robot_posed([Expression.delighted.stock_pose()])
  var scripts = List.filled(3, Script(List.filled(10, Text("Hooray!"))))
  expect rate(beaming, scripts) == Report { sympathy: 100, stars: 3, hurts: 0 }

  // That makes 58 points out of 62.
  scripts.insert(each(0..=3), Script(["He died."]))
  expect rate(beaming, scripts) == Report { sympathy: 93, stars: 1, hurts: 1 }
}
