// The faces in the gallery, from the easiest to the hardest. Each looks to the left.
import json { Json }
import ./carving { Carving }
import ./puzzle { Recipe }
import ./survey { Outlines }

// The first seeds were picked by hand, for outlines that are in one piece.
pub table Face | title: Str     | grade: Str     | first_seed: Int {
  child        | "The Child"    | "A first look" | 20
  shepherd     | "The Shepherd" | "Gentle"       | 5
  queen        | "The Queen"    | "Steady"       | 2
  hermit       | "The Hermit"   | "Steep"        | 8
  wolf         | "The Wolf"     | "Craggy"       | 5
  giant        | "The Giant"    | "Sheer"        | 7
}

pub Face is Json

pub table Face.recipe(self) -> Recipe {
  :child    => recipe(child, 3, 6, reach: 1)
  :shepherd => recipe(shepherd, 4, 8, reach: 1)
  :queen    => recipe(queen, 4, 9, reach: 2)
  :hermit   => recipe(hermit, 5, 10, reach: 2)
  :wolf     => recipe(wolf, 5, 11, reach: 3)
  :giant    => recipe(giant, 6, 12, reach: 3)
}

pub fn Face.next(self) -> Face? { Face.all.get(Int(self) + 1) }

fn recipe(drawing: Str, first: Int, second: Int, reach: Int = 1) -> Recipe {
  carving = Carving.parse(drawing) else panic("a face's drawing isn't a rectangle")
  Recipe { carving, outlines: Outlines { first, second }, vein_size: 5, reach, fewest_dates: 8 }
}

const child = """
  ....#####
  ...######
  ..#######
  ..#######
  ..##.####
  .########
  #########
  ..#######
  ...######
  ..#######
  ...######
  .....####
  """

const shepherd = """
  ......#####
  .....######
  .....######
  ###########
  ...########
  ...##.#####
  ..#########
  .##########
  .##########
  ...########
  ....#######
  ...########
  ...########
  .......####
  """

const queen = """
  ..#.#.#.#.#.
  ..#########.
  ...#########
  ...#########
  ...#########
  ...##.######
  ..##########
  .###########
  ############
  ...#########
  ..##########
  ....########
  ...#########
  ...#########
  ....########
  .......#####
  """

const hermit = """
  ......######
  ....########
  ...#########
  ...#########
  ..##########
  ...##.######
  ..##########
  .###########
  ############
  ############
  ...#########
  ..##########
  .....#######
  ..##########
  .###########
  .#######.###
  ######...###
  """

const wolf = """
  .........#...#..
  ........##..##..
  ........###.###.
  .......#########
  ......##########
  ......##.#######
  ....############
  ################
  ################
  .#.#...#########
  ......##########
  ..##############
  ....############
  ........########
  .......#########
  ......##########
  """

const giant = """
  .....#########
  ....##########
  ....##########
  ...###########
  ...###########
  .....#.#######
  ....##########
  ...###########
  ..############
  .#############
  ##############
  ##############
  ...###########
  ..############
  ....##########
  ..############
  ..############
  .......#######
  """
