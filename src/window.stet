// A run of neighboring measurements that slides along a survey, so that a step can be judged even
// where two blocks meet.
import ./survey { Block, Direction, Distance, Height, Measurement, Slope }

pub type Window {
  pub readonly distances: List<Distance> = [],
  pub readonly heights: List<Height> = [],
  pub readonly bearings: List<Direction> = [],
  pub readonly slopes: List<Slope> = [],
  pub readonly aspects: List<Direction> = [],
}
  claim @heights.size == @distances.size and @bearings.size == @distances.size
  claim @slopes.size == @distances.size and @aspects.size == @distances.size

pub fn Window.new() -> Window {
  claim result.rows() == []

  Window {}
}

pub inline fn Window.size(self) -> Size { @distances.size }

spec fn Window.at(self, row: Int) -> Measurement {
  require 0 <= row < @size()

  Measurement {
    distance: @distances[row],
    height: @heights[row],
    bearing: @bearings[row],
    slope: @slopes[row],
    aspect: @aspects[row],
  }
}

pub spec fn Window.rows(self) -> [Measurement] {
  opaque

  claim result.size == @size()
  claim every row in 0..@size() { result[row] == @at(row) }

  range_list(0, @size()).map(row => @at(row))
}

pub fn Window.add(edit self, block: Block) {
  claim @rows() == (old self).rows() + block.rows()

  @distances.extend(block.distances[..block.size])
  @heights.extend(block.heights[..block.size])
  @bearings.extend(block.bearings[..block.size])
  @slopes.extend(block.slopes[..block.size])
  @aspects.extend(block.aspects[..block.size])
}

pub fn Window.add_first(edit self, count: Size, other: Window) {
  require count <= other.size()
  claim @rows() == (old self).rows() + other.rows()[..count]

  @distances.extend(other.distances[..count])
  @heights.extend(other.heights[..count])
  @bearings.extend(other.bearings[..count])
  @slopes.extend(other.slopes[..count])
  @aspects.extend(other.aspects[..count])
}

pub fn Window.drop_first(edit self, count: Size) {
  require count <= @size()
  claim @rows() == (old self).rows()[count..]

  @distances.remove_range(0, count)
  @heights.remove_range(0, count)
  @bearings.remove_range(0, count)
  @slopes.remove_range(0, count)
  @aspects.remove_range(0, count)
}
