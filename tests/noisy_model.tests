// A model tries every transform on points of a lattice, in whole numbers. The search gets the same
// points turned, scaled, moved and blurred, and has to come up with the same placements.

import math { tau }
import pointmatch { Match, Options, Placement, ScaleRange, Symmetry, Transform }
import random { Rng }
import ./model { Complex, minus, times }
import /test/helpers/points { at, jitter, moved }
import /test/helpers/searches { find, ids }

fn conjugate(a: Complex) -> Complex { Complex { re: a.re, im: -a.im } }
fn norm(a: Complex) -> Int { a.re * a.re + a.im * a.im }

// A transform that takes the step `from` to the step `to`, and every pair that it makes.
type Fit { pairs: List<(Size, Size)>, is_mirrored: Bool, from: Complex, to: Complex }

// Lays every two reference points on every two observed ones. A transform is kept only from the
// first two observed points that it pairs.
fn every_fit(reference: [Complex], observed: [Complex], is_mirrored: Bool) -> List<Fit> {
  sources = reference.map(point => if is_mirrored { conjugate(point) } else { point })
  var fits = List<Fit>()
  for i, p in observed {
    for j in i + 1..observed.size {
      to = minus(observed[j], p)
      for a in sources {
        images = sources.map(c => times(minus(c, a), to))
        for b in sources.filter(other => other != a) {
          from = minus(b, a)
          var pairs = List<(Size, Size)>()
          for k, r in observed {
            if images.find(times(minus(r, p), from)) is some(id) { pairs.push((id, k)) }
          }

          if pairs.size >= 3 and pairs[1].1 == j and pairs[0].1 == i {
            fits.push(Fit { pairs, is_mirrored, from, to })
          }
        }
      }
    }
  }

  fits
}

fn Fit.symmetry_with(self, other: Fit) -> Symmetry {
  (mine, theirs) = (times(@to, other.from), times(other.to, @from))
  if @is_mirrored != other.is_mirrored { return :mirrored }
  if norm(mine) != norm(theirs) { return :scaled }
  if mine != theirs { :rotated } else { :shifted }
}

fn Fit.is_same_as(self, placement: Placement) -> Bool {
  @is_mirrored == placement.transform.is_mirrored and @pairs == ids(placement.pairs)
}

fn Fit.is_warning_of(self, found: Match) -> Bool {
  found.alternatives.any(other => @is_same_as(other.placement))
}

fn fit_of(placement: Placement, fits: [Fit]) -> Fit {
  fits.first_where(fit => fit.is_same_as(placement))
    else panic("no transform makes just the pairs {ids(placement.pairs)}")
}

fn points_used(matches: [Match]) -> Set<Size> {
  Set.of(matches.flat_map(found => found.placement.pairs.map(pair => pair.observed)))
}

fn Fit.overlap(self, observed: Set<Size>) -> Int { @pairs.count(pair => observed.has(pair.1)) }

// From 4 to 13 different points, which is as many as are all each other's neighbors.
fn lattice_points(edit rng: Rng, side: Size) -> List<Complex> {
  var all = List.filled_by(side * side, i => Complex { re: i % side, im: i / side })
  rng.shuffle(edit all)
  all.first_items(rng.between(4, 13)).list()
}

type Trial { fits: List<Fit>, matches: List<Match> }

// What the search is told of the scale from one lattice to the other.
table Known   | range: ScaleRange? {
  unknown     | none
  same        | ScaleRange { lowest: 1.0, highest: 1.0 }
  nearly_same | ScaleRange { lowest: 0.996, highest: 1.004 }
  larger      | ScaleRange { lowest: 1.9, highest: 10.0 }
}

fn Fit.scale(self) -> F64 { (F64(norm(@to)) / F64(norm(@from))).sqrt() }

fn run_trial(seed: u32, known: Known) -> Trial {
  var rng = random.new(seed)
  side = rng.between(3, 6)
  (reference, observed) = (lattice_points(edit rng, side), lattice_points(edit rng, side))
  allow_mirror = rng.chance(0.5)
  var fits = every_fit(reference, observed, false)
  if allow_mirror { fits += every_fit(reference, observed, true) }
  if known.range is some(range) {
    fits.retain(fit => range.lowest <= fit.scale() <= range.highest)
  }

  // A wrong pair on these lattices is off by several times this tolerance.
  scale = F64(10).pow(4.0 * rng.float() - 2.0)
  tolerance = 0.01 * scale
  camera = Transform(scale, tau * rng.float(), at(900.0, -300.0))
  seen = moved(observed.map(p => at(F64(p.re), F64(p.im))), camera)
  scales = known.range.map(range => {
    ScaleRange { lowest: range.lowest * scale, highest: range.highest * scale }
  })

  matches = find(
    reference.map(p => at(F64(p.re), F64(p.im))),
    jitter(edit rng, seen, 0.6 * tolerance),
    Options { tolerance, allow_mirror, min_pairs: 3, min_significance: -F64.infinity(), scales },
  )

  Trial { fits, matches }
}

// The fits that should have been matches, since those that are as full use under half their points.
fn Trial.missed(self) -> List<Fit> {
  @fits.filter(fit => {
    as_full = @matches.filter(found => found.placement.pairs.size >= fit.pairs.size)
    2 * fit.overlap(points_used(as_full)) < fit.pairs.size and not @gives_way(fit)
  })
}

// Whether a fuller fit has half of its points, and is either a warning or its only kind of rival.
fn Trial.gives_way(self, fit: Fit) -> Bool {
  (size, points) = (fit.pairs.size, Set.of(fit.pairs.map(pair => pair.1)))
  rivals = @fits.filter(other => {
    other != fit and 10 * other.pairs.size >= 9 * size and 2 * other.overlap(points) >= size
  })

  fuller = rivals.filter(other => other.pairs.size > size)
  fuller.any(other => @matches.any(found => other.is_warning_of(found)))
    or 0 < fuller.size == rivals.size
}

test "under noise, each match and warning is one that the model has" (seed: u32) {
  Trial { fits, matches } = run_trial(seed, each(Known.all))
  for rank, found in matches {
    fit = fit_of(found.placement, fits)
    expect 2 * fit.overlap(points_used(matches[..rank])) < fit.pairs.size
    for other in found.alternatives {
      expect other.symmetry == fit.symmetry_with(fit_of(other.placement, fits))
      expect 2 * fit_of(other.placement, fits).overlap(points_used(matches))
        >= other.placement.pairs.size
      expect 10 * other.placement.pairs.size >= 9 * fit.pairs.size
      expect found.alternatives.count(again => again.placement == other.placement) == 1
    }
  }
}

test "under noise, the model's fullest fit is found, and every match warns of each rival" (
  seed: u32,
) {
  Trial { fits, matches } = run_trial(seed, each(Known.all))
  expect matches.first()?.placement.pairs.size == fits.map(fit => fit.pairs.size).max()

  for found in matches {
    (size, points) = (found.placement.pairs.size, points_used([found]))
    for fit in fits.filter(fit => not fit.is_same_as(found.placement)) {
      if 10 * fit.pairs.size < 9 * size or 2 * fit.overlap(points) < size { continue }

      if fit.pairs.size <= size {
        expect fit.is_warning_of(found)
      } else {
        expect found.is_ambiguous() and not matches.any(other => fit.is_warning_of(other))
      }
    }
  }
}

test "under noise, no lesser match is missed" {
  expect run_trial(u32(each(0..100)), each(Known.all)).missed().is_empty()
}
