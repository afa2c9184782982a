// Finds where a set of springs comes to rest. Some are stops, which push but never pull.

// A pose has seven freedoms: the helmet's x and y, its heading, and the four bends.
const freedoms = 7

pub type Amounts = [F64; freedoms]

// A spring wants some quantity to grow by `wanted`. `rates` says how fast that quantity grows with
// each freedom.
pub data Spring { rates: Amounts, wanted: F64, strength: F64, is_stop: Bool = false }

// The rates of a quantity that follows just one freedom.
pub fn only(freedom: Int, rate: F64 = 1.0) -> Amounts {
  var rates: Amounts = [0.0; freedoms]
  rates[freedom] = rate
  rates
}

fn Spring.shortfall(self, moves: Amounts) -> F64 {
  var left = @wanted
  for i in 0..freedoms { left -= @rates[i] * moves[i] }
  left
}

// How far each freedom moves. Each must have an ordinary spring on it.
//
// Jumping straight to each new balance can hop between two sets of stops for ever. So this goes
// only as far toward it as the energy keeps falling.
pub fn settle(springs: [Spring]) -> Amounts {
  var moves: Amounts = [0.0; freedoms]
  for _ in 0..16 {
    here = springs.map(spring => spring.shortfall(moves))
    goal = balance(springs, here)
    share = best_share(springs, here, springs.map(spring => spring.shortfall(goal)))
    for i in 0..freedoms { moves[i] += (goal[i] - moves[i]) * share }
    if freedoms.all_below(i => moves[i].is_near(goal[i], 1e-4))
        and is_pushing(springs, here, moves) {
      break
    }
  }

  moves
}

// Whether every stop that was pressed is still pressed after these moves.
fn is_pushing(springs: [Spring], shortfalls: [F64], moves: Amounts) -> Bool {
  springs.size.all_below(
    i => not springs[i].is_stop or shortfalls[i] <= 0.0 or springs[i].shortfall(moves) > 0.0
  )
}

// Where the springs would balance if the stops that are pressed now were ordinary springs.
fn balance(springs: [Spring], shortfalls: [F64]) -> Amounts {
  var stiffness = [0.0; freedoms * freedoms], force = [0.0; freedoms]
  for i, spring in springs {
    if spring.is_stop and shortfalls[i] <= 0.0 { continue }
    for row, rate in spring.rates {
      if rate == 0.0 { continue }
      force[row] += spring.strength * rate * spring.wanted
      for column in 0..freedoms {
        stiffness[row * freedoms + column] += spring.strength * rate * spring.rates[column]
      }
    }
  }

  solve(edit stiffness, edit force)
  force
}

// The share of the way from one set of shortfalls to another at which the energy is least.
fn best_share(springs: [Spring], here: [F64], there: [F64]) -> F64 {
  var low = 0.0, high = 1.0
  for _ in 0..14 {
    share = (low + high) / 2.0
    var slope = 0.0
    for i, spring in springs {
      change = there[i] - here[i]
      shortfall = here[i] + change * share
      if shortfall > 0.0 or not spring.is_stop { slope += spring.strength * shortfall * change }
    }

    if slope > 0.0 { high = share } else { low = share }
  }

  high
}

// Gaussian elimination, which leaves the answer in `values`. The matrix is positive definite, so it
// needs no pivoting.
fn solve(edit matrix: [F64; freedoms * freedoms], edit values: Amounts) {
  for pivot in 0..freedoms {
    for row in pivot + 1..freedoms {
      share = matrix[row * freedoms + pivot] / matrix[pivot * freedoms + pivot]
      values[row] -= share * values[pivot]
      for column in pivot..freedoms {
        matrix[row * freedoms + column] -= share * matrix[pivot * freedoms + column]
      }
    }
  }

  for row in reverse 0..freedoms {
    for column in row + 1..freedoms {
      values[row] -= matrix[row * freedoms + column] * values[column]
    }

    values[row] /= matrix[row * freedoms + row]
  }
}
