// Checks that a survey's distances all rise or all fall, a piece at a time.
import masks
import ./survey { Block, Distance, Measurement, SurveyError, Way, lanes, runs }

data Step { from: Distance, to: Distance }

// Which way a survey runs isn't known until its end, so this keeps the step that would be blamed
// either way. That's the one nearest to the start of the trail.
pub type Order { first_not_rising: Step? = none, last_not_falling: Step? = none }

pub spec fn Order.allows(self, way: Way) -> Bool {
  if way is :rising { @first_not_rising is none } else { @last_not_falling is none }
}

pub spec fn Order.describes(self, taken: [Measurement]) -> Bool {
  @allows(:rising) == runs(taken, :rising) and @allows(:falling) == runs(taken, :falling)
}

pub fn Order.new() -> Order { Order {} }

pub fn Order.of_step(from: Distance, to: Distance) -> Order {
  Order {
    first_not_rising: if from >= to { Step { from, to } } else { none },
    last_not_falling: if from <= to { Step { from, to } } else { none },
  }
}

pub fn Order.then(self, later: Order) -> Order {
  Order {
    first_not_rising: @first_not_rising else later.first_not_rising,
    last_not_falling: later.last_not_falling else @last_not_falling,
  }
}

// Whether all of a block's steps go one way. Its last vector may go past its last step.
simd fn all_steps(block: Block, way: Way) -> Bool {
  claim result == runs(block.rows(), way)

  for first in 0..block.size - 1 by lanes {
    (from, to) = if way is :rising { (first, first + 1) } else { (first + 1, first) }
    misses = masks.bitmask_x16(k => block.distances[from + k] >= block.distances[to + k])

    spec missed = first + misses.trailing_zeros() + 1
    prove every i in 1..missed { way.gap(block.distances[i - 1], block.distances[i]) > 0 }
    prove if misses != 0 {
      way.gap(block.distances[missed - 1], block.distances[missed]) <= 0
    }

    if misses != 0 { return first + misses.trailing_zeros() >= block.size - 1 }
  }

  true
}

pub fn Order.of_block(block: Block) -> Order {
  claim result.describes(block.rows())

  if block.size < 2 { return Order {} }
  (froms, tos) = (block.distances[..block.size - 1], block.distances[1..block.size])
  if all_steps(block, :rising) {
    return Order.of_step(froms[froms.size - 1], tos[tos.size - 1])
  }

  if all_steps(block, :falling) { return Order.of_step(froms[0], tos[0]) }

  var order = Order {}
  for i in 0..froms.size { order = order.then(Order.of_step(froms[i], tos[i])) }

  order
}

pub fn Order.is_falling(self) -> Bool { @first_not_rising is not none }

pub fn Order.is_broken(self) -> Bool { @is_falling() and @last_not_falling is not none }

// `first` and `last` are the whole survey's.
pub fn Order.check(self, first: Distance, last: Distance) {
  blamed = if first > last { @last_not_falling } else { @first_not_rising }
  if blamed is some(step) { fail SurveyError.out_of_order(step.from, step.to) }
}
