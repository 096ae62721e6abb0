// Regions of the plane of two quantities, a and b, for the plain solver. They're exact, use only
// Ints, and share no code with the package.

pub type Axis = a | b

fn Axis.other(self) -> Axis {
  if self == :a { :b } else { :a }
}

// The number top / bottom, with a bottom that's above 0.
pub data Level { top: Int, bottom: Int }

// Says that constant + weights[0] * a + weights[1] * b is above 0, or at least 0.
pub data Side { constant: Int, weights: [Int; 2], is_strict: Bool = false }

pub fn Side.opposite(self) -> Side {
  Side { constant: -@constant, weights: [-@weights[0], -@weights[1]], is_strict: @is_strict }
}

fn Side.allows(self, sum: Int) -> Bool { sum > 0 or (sum == 0 and not @is_strict) }

// The points that are on all of these sides.
pub data Region { sides: List<Side> }

// Returns the sides that the region's values on one axis have to be on.
fn Region.shadow(self, axis: Axis) -> Region {
  hidden = Int(axis.other())
  var sides = @sides.filter(side => side.weights[hidden] == 0)
  for lower in @sides.filter(side => side.weights[hidden] > 0) {
    for upper in @sides.filter(side => side.weights[hidden] < 0) {
      (p, q) = (-upper.weights[hidden], lower.weights[hidden])
      _ = sides.push_unique(Side {
        constant: p * lower.constant + q * upper.constant,
        weights: [
          p * lower.weights[0] + q * upper.weights[0],
          p * lower.weights[1] + q * upper.weights[1],
        ],
        is_strict: lower.is_strict or upper.is_strict,
      })
    }
  }

  Region { sides }
}

pub fn Region.is_empty(self) -> Bool {
  not @shadow(:a).shadow(:b).sides.all(side => side.allows(side.constant))
}

pub fn Region.reaches(self, axis: Axis, level: Level) -> Bool {
  @shadow(axis).sides.all(side => {
    side.allows(side.constant * level.bottom + side.weights[Int(axis)] * level.top)
  })
}

// Returns some levels, among which are those where the region ends.
pub fn Region.limits(self, axis: Axis) -> List<Level> {
  var limits = List<Level>()
  for side in @shadow(axis).sides {
    weight = side.weights[Int(axis)]
    if weight == 0 { continue }
    common = side.constant.gcd(weight) * weight.sign()
    _ = limits.push_unique(Level { top: -side.constant / common, bottom: weight / common })
  }

  limits
}

fn at_least(axis: Axis, level: Level) -> Side {
  Side {
    constant: -level.top,
    weights: if axis == :a { [level.bottom, 0] } else { [0, level.bottom] },
  }
}

// Returns the part of the region that's at this level.
pub fn Region.at(self, axis: Axis, level: Level) -> Region {
  Region { sides: @sides + [at_least(axis, level), at_least(axis, level).opposite()] }
}

pub type Direction = down | up

pub fn Region.goes_past(self, axis: Axis, level: Level, direction: Direction) -> Bool {
  above = Side { ..at_least(axis, level), is_strict: true }
  not Region {
    sides: @sides + [if direction == :up { above } else { above.opposite() }],
  }.is_empty()
}

// Says whether a region that isn't empty has just one value on this axis.
pub fn Region.has_one_level(self, axis: Axis) -> Bool {
  @limits(axis).any(level => Direction.all.all(way => not @goes_past(axis, level, way)))
}

pub fn Region.is_point(self) -> Bool { @has_one_level(:a) and @has_one_level(:b) }
