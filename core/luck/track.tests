import math { tau }
import random
import ../transform { Transform }
import /test/helpers/points { at, direction, grid, jitter, moved, scatter }

test "a row or a ring is found among other points, wherever it lies" (seed: u16, is_ring: Bool) {
  var rng = random.new(seed)
  marks = List.filled_by(20, i => {
    if is_ring { direction(0.3 * F64(i)) * 300.0 } else { at(50.0 * F64(i), 0.0) }
  })

  view = Transform(1.0, tau * rng.float(), at(rng.float(), rng.float()) * 1e6)
  on = moved(jitter(edit rng, marks, 0.1), view)
  off = moved(scatter(edit rng, 10, 100.0).map(point => point + 100.0), view)
  paired = [off[0], on[0], on[6], on[13], on[19]]
  track = find_track(paired, on + off, 1.0) else panic("there's no track")
  expect on.all(point => track.has(point)) and not off.any(point => track.has(point))
}

test "paired points that line up are no row, unless others line up with them" {
  tee = [at(0.0, 0.0), at(100.0, 0.0), at(300.0, 0.0), at(100.0, 200.0)]
  expect find_track(tee, tee, 1.0) is none
  expect find_track(tee, [at(50.0, 70.0), at(220.0, 30.0)], 1.0) is none
  expect find_track(tee, [at(50.0, 0.0), at(220.0, 0.0)], 1.0) is not none
}

test "each row that has a pair is found, whether the rows cross or run side by side" (seed: u16) {
  var rng = random.new(seed)
  view = Transform(1.0, tau * rng.float(), at(rng.float(), rng.float()) * 1e6)
  rows = [(at(0.0, 0.0), 0.0), (at(0.0, 300.0), 0.0), (at(475.0, -225.0), 1.5)].map(
    ((start, angle)) => {
      marks = List.filled_by(15, i => start + direction(angle) * (50.0 * F64(i)))
      moved(jitter(edit rng, marks, 0.1), view)
    }
  )

  found = find_rows([rows[0][2], rows[0][7], rows[1][4], rows[2][13]], rows.flatten(), 1.0)
  expect found.size == 3
  for number, row in rows { expect row.all(point => found[number].has(point)) }
}

test "a rectangle's sides are no rows" {
  corners = [at(0.0, 0.0), at(300.0, 0.0), at(300.0, 180.0), at(0.0, 180.0)]
  expect find_rows(corners, corners.list() + [at(50.0, 70.0), at(220.0, 30.0)], 1.0).is_empty()
}

test "a grid is told from two rails, even from its corner" {
  var rng = random.new(each(0..10))
  expect is_on_grid(jitter(edit rng, grid(each(2, 3), 3), 0.05), 1.0)

  rails =
    scatter(edit rng, 8, 1000.0).map(point => at(point.x, if point.y < 500.0 { 0.0 } else { 30.0 }))
  expect not is_on_grid(rails, 1.0) and not is_on_grid(grid(8, 1), 1.0)
}
