test "a notch can be widened but not narrowed, and too much cutting is refused" {
  var hull = Hull()
  hull.cut(:rear, 2)
  hull.cut(:rear, 3)
  expect hull.cut(:rear, 1) fails :cannot_narrow
  hull.cut(:left, 2)
  hull.cut(:left, 2)
  expect hull.cut(:right, 1) fails :would_tear
  expect Outlet.all.map(outlet => hull.notch(outlet).width) == [2, 0, 3]
}

test "a dab needs a notch, and soap that's spare" {
  var hull = Hull()
  hull.cut(:rear, 1)
  expect hull.dab(:rear, 1) fails :too_little_soap(0)
  hull.load()
  expect hull.dab(:left, 1) fails :no_notch(:left)
  hull.dab(:rear, 7_000)
  hull.load()
  expect hull.dab(:rear, 1_001) fails :too_little_soap(1_000)
}

test "a wider notch lets a dab out faster" {
  var hull = Hull()
  hull.cut(:left, 1)
  hull.cut(:rear, 3)
  hull.load()
  hull.dab(:left, 18)
  hull.dab(:rear, 18)
  expect List.filled_by(5, _ => hull.seep(:left)) == [5, 5, 5, 3, 0]
  expect List.filled_by(5, _ => hull.seep(:rear)) == [15, 3, 0, 0, 0]
}

test "wiping a notch saves what hasn't seeped out" {
  var hull = Hull()
  hull.cut(:rear, 2)
  hull.load()
  hull.dab(:rear, 500)
  _ = hull.seep(:rear)
  hull.wipe(:rear)
  expect hull.spare == 7_990 and hull.seep(:rear) == 0
}
