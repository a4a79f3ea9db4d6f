// The law of weathering. Each winter a block takes a point of wear for every exposed side, and it
// falls when its wear reaches its hardness.
//
// A whole history is one number for each cell, the winter in which it falls. Open air "fell" in
// winter 0, and a block that's still there after the last winter `outlasts` them.
import ./grid { Grid, Side }

pub const last_winter = 30
pub const outlasts = last_winter + 1

pub type Winter = Int where 0 <= it <= outlasts

// Open air has a hardness of 0.
pub type Hardness = Int where 0 <= it <= 6

pub table Rock | hardness: Hardness | title: Str {
  soft         | 2                  | "Soft"
  medium       | 4                  | "Medium"
  hard         | 6                  | "Hard"
}

// For each side of a block, the winter in which whatever covered that side fell. The side is
// exposed in every winter after that one.
pub data Exposure { top: Winter, left: Winter, right: Winter, bottom: Winter }

pub fn Exposure.of(grid: Grid, falls: [Winter], cell: Int) -> Exposure {
  require falls.size == grid.size() and 0 <= cell < grid.size()
  claim every side: Side {
    if grid.neighbor(cell, side) is some(other) { result.opens_after(side) == falls[other] }
  }

  Exposure {
    top: uncovered_in(grid, falls, cell, :top),
    left: uncovered_in(grid, falls, cell, :left),
    right: uncovered_in(grid, falls, cell, :right),
    bottom: uncovered_in(grid, falls, cell, :bottom),
  }
}

fn uncovered_in(grid: Grid, falls: [Winter], cell: Int, side: Side) -> Winter {
  require falls.size == grid.size() and 0 <= cell < grid.size()

  if grid.neighbor(cell, side) is some(other) { return falls[other] }
  if side.faces_sky { 0 } else { outlasts }
}

pub fn Exposure.opens_after(self, side: Side) -> Winter {
  match side {
    :top => @top
    :left => @left
    :right => @right
    :bottom => @bottom
  }
}

pub fn Exposure.is_open(self, side: Side, winter: Winter) -> Bool { @opens_after(side) < winter }

// The wear that the block has taken by the end of `winter`, if it has stood for that long.
pub fn Exposure.wear(self, winter: Winter) -> Int {
  max(0, winter - @top)
    + max(0, winter - @left)
    + max(0, winter - @right)
    + max(0, winter - @bottom)
}

// Whether `fall` is the first winter in which the wear reaches the hardness.
pub fn Exposure.fells(self, hardness: Hardness, fall: Winter) -> Bool {
  (fall == outlasts or @wear(fall) >= hardness) and (fall == 0 or @wear(fall - 1) < hardness)
}

// The same, as far as anyone could tell by the end of winter `last`.
pub spec fn Exposure.seems_to_fell(self, hardness: Hardness, fall: Winter, last: Winter) -> Bool {
  (fall > last or @wear(fall) >= hardness) and (fall == 0 or @wear(min(fall - 1, last)) < hardness)
}

// The winter in which a block of this hardness would fall.
pub fn Exposure.due(self, hardness: Hardness) -> Winter {
  claim @fells(hardness, result)

  for winter in 0..=last_winter {
    if @wear(winter) >= hardness { return winter }
  }

  outlasts
}

// `wear` and `fells` say the same as the law does when it's told a winter at a time.
pub proof fn winter_by_winter(
  exposure: Exposure,
  hardness: Hardness,
  fall: Winter,
  winter: Winter,
) {
  require 1 <= winter <= last_winter and exposure.fells(hardness, fall)

  spec open_sides = Side.all.count(side => exposure.is_open(side, winter))
  claim exposure.wear(0) == 0
  claim exposure.wear(winter) == exposure.wear(winter - 1) + open_sides
  claim (fall <= winter) == (exposure.wear(winter) >= hardness)
}

// Works out when every cell falls.
pub fn weather(grid: Grid, hardness: [Hardness]) -> List<Winter> {
  require hardness.size == grid.size()
  claim result.size == grid.size()
  claim every cell in 0..grid.size() {
    Exposure.of(grid, result, cell).fells(hardness[cell], result[cell])
  }

  var falls: List<Winter> = List.filled(grid.size(), outlasts)
  for winter in 0..outlasts {
    invariant falls.size == grid.size()
    invariant every cell in 0..grid.size() {
      is_right_before(winter, Exposure.of(grid, falls, cell), hardness[cell], falls[cell])
    }

    // Every block is judged by the face as it stood when the winter began, so they fall together.
    falls = List.filled_by(grid.size(), cell => {
      is_worn_through = Exposure.of(grid, falls, cell).wear(winter) >= hardness[cell]
      if falls[cell] == outlasts and is_worn_through { winter } else { falls[cell] }
    })
  }

  falls
}

spec fn is_right_before(winter: Int, exposure: Exposure, hardness: Hardness, fall: Winter) -> Bool {
  if fall < winter { return exposure.fells(hardness, fall) }
  fall == outlasts and (winter <= 0 or winter > outlasts or exposure.wear(winter - 1) < hardness)
}
