// A set of hand-drawn rooms. '.' is floor, '#' is wall, and '+' is where a door may be opened.

pub const closet = """
  ##+##
  #...#
  +...+
  #...#
  ##+##
  """

pub const chamber = """
  ##+#+##
  #.....#
  +.....+
  +.....+
  #.....#
  ##+#+##
  """

pub const gallery = """
  ##+###+##+##
  #..........#
  +..........+
  #..........#
  ###+###+####
  """

pub const elbow = """
  ##+##
  #...#
  +...+
  #...####+#
  #........#
  +........+
  #........#
  ##+###+###
  """

pub const chapel = """
     ##+##
     #...#
  #+##...##+#
  #.........#
  +.........+
  #.........#
  ####...####
     +...+
     #...#
     ##+##
  """

pub const rotunda = """
    ###+###
   ##.....##
  ##.......##
  +....#....+
  #...###...#
  +....#....+
  ##.......##
   ##.....##
    ###+###
  """

pub const great_hall = """
  ###+###+###+###
  #.............#
  +..#..#.#..#..+
  #.............#
  #.............#
  #.............#
  +..#..#.#..#..+
  #.............#
  ###+###+###+###
  """

pub const passage = """
  ###+###
  +.....+
  #######
  """

pub const vault = """
  #######
  #.#.#.#
  #.....#
  ##...##
   ##+##
  """
