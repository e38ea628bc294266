// How near a plot is to the home of a base that has to move.
import ./grid { Plot }

// Whether `found` is a plot, and is no farther from `home` than `other` in a straight line.
pub spec fn is_as_near(found: Plot?, other: Plot, home: Plot) -> Bool {
  found is some(plot)
    and square(plot.x - home.x) + square(plot.y - home.y)
      <= square(other.x - home.x) + square(other.y - home.y)
}

spec fn square(n: Int) -> Int {
  opaque
  n * n
}

// A tie goes to the north, and then to the west.
pub fn is_nearer(plot: Plot, best: Plot?, home: Plot) -> Bool {
  other = best else return true
  (squared_distance(plot, home), plot.y, plot.x) < (squared_distance(other, home), other.y, other.x)
}

fn squared_distance(a: Plot, b: Plot) -> Int {
  claim result == square(a.x - b.x) + square(a.y - b.y)

  (a.x - b.x).pow(2) + (a.y - b.y).pow(2)
}
