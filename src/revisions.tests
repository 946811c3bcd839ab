import ./samples { story }

test "a revision's events start from their accepted days, wherever they're now declared" {
  accepted = story("s", "event a; period p; event b; character c")
  revision = story("s", "event b; event new; character p; character c; event a")
  expect guess_days(accepted, [1, 2, 3, 4, 5, 6], revision) == [4, 0, 0, 0, 5, 6, 1]
}
