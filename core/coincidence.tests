import /test/helpers/points { at }

test "observed points share a site up to twice the tolerance apart" {
  expect sites_of([at(0.0, 0.0), at(2.0, 0.0), at(0.0, 2.1)], 1.0).member_of == [0, 0, 2]
}
