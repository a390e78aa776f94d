// Checks that a survey's distances all rise or all fall, a piece at a time.
import masks
import ./survey { Block, Distance, Measurement, SurveyError, Way, lanes, runs }

// A step that goes the wrong way, or nowhere.
data Misstep { from: Distance, to: Distance }

// Which way a survey runs isn't known until its end, so this keeps the step that would be blamed
// either way. That's the one nearest to the start of the trail.
type Order { first_not_rising: Misstep? = none, last_not_falling: Misstep? = none }

spec fn Order.allows(self, way: Way) -> Bool {
  if way is :rising { @first_not_rising is none } else { @last_not_falling is none }
}

spec fn Order.describes(self, taken: [Measurement]) -> Bool {
  @allows(:rising) == runs(taken, :rising) and @allows(:falling) == runs(taken, :falling)
}

fn Order.of_step(from: Distance, to: Distance) -> Order {
  Order {
    first_not_rising: if from >= to { Misstep { from, to } } else { none },
    last_not_falling: if from <= to { Misstep { from, to } } else { none },
  }
}

fn Order.then(self, later: Order) -> Order {
  Order {
    first_not_rising: @first_not_rising else later.first_not_rising,
    last_not_falling: later.last_not_falling else @last_not_falling,
  }
}

// Whether all of a block's steps go one way. Its last vector may go past its last step.
simd fn all_steps(block: Block, way: Way) -> Bool {
  claim result == runs(block.rows(), way)

  for first in 0..block.size - 1 by lanes {
    (from, to) = if way is :rising { (first, first + 1) } else { (first + 1, first) }
    misses = masks.bitmask_x16(k => block.distances[from + k] >= block.distances[to + k])

    spec missed = first + misses.trailing_zeros() + 1
    prove every i in 1..missed { way.gap(block.distances[i - 1], block.distances[i]) > 0 }
    prove if misses != 0 {
      way.gap(block.distances[missed - 1], block.distances[missed]) <= 0
    }

    if misses != 0 { return first + misses.trailing_zeros() >= block.size - 1 }
  }

  true
}

fn Order.of_block(block: Block) -> Order {
  claim result.describes(block.rows())

  if block.size < 2 { return Order {} }
  (froms, tos) = (block.distances[..block.size - 1], block.distances[1..block.size])
  if all_steps(block, :rising) {
    return Order.of_step(froms[froms.size - 1], tos[tos.size - 1])
  }

  if all_steps(block, :falling) { return Order.of_step(froms[0], tos[0]) }

  var order = Order {}
  for i in 0..froms.size { order = order.then(Order.of_step(froms[i], tos[i])) }

  order
}

// Where some neighboring measurements start and end, and whether they're in order.
pub type Course { pub readonly first: Distance, pub readonly last: Distance, order: Order }

pub spec fn Course.describes(self, taken: [Measurement]) -> Bool {
  taken.size > 0
    and @first == taken[0].distance
    and @last == taken[taken.size - 1].distance
    and @order.describes(taken)
}

pub fn Course.of_block(block: Block) -> Course {
  require block.size > 0
  claim result.describes(block.rows())

  (first, last) = (block.distances[0], block.distances[block.size - 1])
  Course { first, last, order: Order.of_block(block) }
}

pub fn Course.then(self, later: Course) -> Course {
  order = @order.then(Order.of_step(@last, later.first)).then(later.order)
  Course { first: @first, last: later.last, order }
}

// Returns none once the order is broken.
pub fn Course.way(self) -> Way? {
  if @order.first_not_rising is none { return :rising }
  if @order.last_not_falling is none { :falling } else { none }
}

// Returns the way that a whole survey runs, or refuses it.
pub fn Course.check(self) -> Way {
  blamed = if @first > @last { @order.last_not_falling } else { @order.first_not_rising }
  if blamed is some(step) { fail SurveyError.out_of_order(step.from, step.to) }
  if @first == @last { fail SurveyError.too_short }
  if @first < @last { :rising } else { :falling }
}
