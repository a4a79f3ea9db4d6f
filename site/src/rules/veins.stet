// Divides a carving into veins. A vein is a connected run of blocks that are all of one rock.
import random { Rng }
import ./carving { Carving }
import ./grid { Grid, Side }

// A block is `steps` away from the first block of its vein, along the way that the vein grew.
data Member { vein: Int, steps: Size }

pub type Veins { pub readonly grid: Grid, members: List<Member?>, first_blocks: List<Int> }
  claim @members.size == @grid.size()
  // A way is shorter than the number of blocks laid, so counting its steps can't overflow.
  claim every member in @members {
    if member is some(placed) { placed.steps < @members.size - @members.count_of(none) }
  }
  // Every vein is connected, since from any of its blocks there's a way back to its first one.
  claim every cell in 0..@members.size {
    if @members[cell] is some(member) {
      0 <= member.vein < @first_blocks.size
        and (cell == @first_blocks[member.vein]
          or any side: Side { leads_back(@grid, @members, cell, side) })
    }
  }

spec fn leads_back(grid: Grid, members: [Member?], cell: Int, side: Side) -> Bool {
  if members.size != grid.size() or not (0 <= cell < members.size) { return false }
  member = members[cell] else return false
  neighbor = grid.neighbor(cell, side) else return false
  other = members[neighbor] else return false
  other.vein == member.vein and other.steps < member.steps
}

pub fn Veins.count(self) -> Int { @first_blocks.size }

// The vein that a cell belongs to, which is none for open air.
pub fn Veins.at(self, cell: Int) -> Int? {
  require 0 <= cell < @grid.size()
  claim if result is some(vein) { 0 <= vein < @count() }

  @members[cell]?.vein
}

pub fn Veins.blocks(self, vein: Int) -> List<Int> {
  claim every cell in result { 0 <= cell < @grid.size() and @at(cell) == vein }
  claim every cell in 0..@grid.size() { @at(cell) != vein or result.has(cell) }

  var blocks = List<Int>()
  for cell in 0..@grid.size() {
    if @at(cell) == vein { blocks.push(cell) }
  }

  blocks
}

// Lays veins of about `usual_size` blocks.
pub fn Veins.lay(carving: Carving, usual_size: Size, edit rng: Rng) -> Veins {
  claim result.grid == carving.grid
  claim every cell in 0..carving.grid.size() {
    (result.at(cell) is not none) == carving.is_stone[cell]
  }

  grid = carving.grid
  var veins = Veins { grid, members: List.filled(grid.size(), none), first_blocks: [] }
  for cell in 0..grid.size() {
    if not veins.is_free(carving, cell) { continue }

    // A block that's hemmed in joins a neighbor, and doesn't make a vein all by itself.
    is_hemmed_in = veins.free_sides(carving, cell).is_empty()
    if is_hemmed_in and veins.side_with_vein(cell) is some(side) and veins.join(cell, side) {
      continue
    }

    veins.start(cell)
    veins.wander(carving, cell, usual_size + rng.between(-1, 1), edit rng)
  }

  veins
}

spec fn Veins.lies_within(self, carving: Carving) -> Bool {
  @grid == carving.grid
    and every cell in 0..@members.size { @members[cell] is none or carving.is_stone[cell] }
}

fn Veins.is_free(self, carving: Carving, cell: Int) -> Bool {
  require @grid == carving.grid and 0 <= cell < @members.size

  carving.is_stone[cell] and @members[cell] is none
}

fn Veins.free_sides(self, carving: Carving, cell: Int) -> List<Side> {
  require @grid == carving.grid and 0 <= cell < @members.size

  Side.all.filter(side => @grid.neighbor(cell, side) is some(other) and @is_free(carving, other))
}

fn Veins.side_with_vein(self, cell: Int) -> Side? {
  require 0 <= cell < @members.size

  Side.all.first_where(side => @grid.neighbor(cell, side) is some(other) and @at(other) is not none)
}

fn Veins.start(edit self, cell: Int) {
  require 0 <= cell < @members.size and @members[cell] is none

  @members[cell] = Member { vein: @first_blocks.size, steps: 0 }
  @first_blocks.push(cell)
}

// Adds a cell to the vein on that side of it. Returns false if there's none there.
fn Veins.join(edit self, cell: Int, side: Side) -> ignorable Bool {
  require 0 <= cell < @members.size and @members[cell] is none

  neighbor = @grid.neighbor(cell, side) else return false
  other = @members[neighbor] else return false
  @members[cell] = Member { vein: other.vein, steps: other.steps + 1 }
  true
}

// Grows a vein from its tip, until it has `size` blocks or has nowhere to go.
fn Veins.wander(edit self, carving: Carving, first: Int, size: Int, edit rng: Rng) {
  proved require @lies_within(carving) and 0 <= first < @members.size
  claim @lies_within(carving)
  claim every cell in 0..@members.size {
    @members[cell] is not none or (old @members)[cell] is none
  }

  var tip = first
  for _ in 1..size {
    invariant @lies_within(carving) and 0 <= tip < @members.size

    side = rng.choice(@free_sides(carving, tip)) else return
    tip = @grid.neighbor(tip, side) else return
    @join(tip, side.opposite())
  }
}
