// The maps that tests share, each as the first lines of a script.

pub const pair = """
  range 5
  radio A 0 0
  radio B 5 0
  """

// A reaches C only by B.
pub const row = """
  range 5
  radio A 0 0
  radio B 4 0
  radio C 8 0
  """

// A reaches D by B, or else by C.
pub const diamond = """
  range 5
  radio A 0 0
  radio B 4 0
  radio C 4 3
  radio D 8 0
  """

// All four are equally near the middle, where A wins the tie. A walk around it goes A D C B.
pub const square = """
  range 4
  radio A 0 0
  radio B 4 0
  radio C 4 4
  radio D 0 4
  """

// A and E face each other across a gap, and the only way around is by B, C and D.
pub const horseshoe = """
  range 5
  radio A 0 0
  radio B 0 5
  radio C 4 8
  radio D 8 5
  radio E 8 0
  """

// The map that's drawn in samples/lake.txt. From B to F, the north shore is C, D and E, and the
// south shore is H, K and J.
pub const lake = """
  range 5
  radio A -4 0
  radio B 0 0
  radio C 0 5
  radio D 4 8
  radio E 8 5
  radio F 8 0
  radio G 12 0
  radio H 0 -5
  radio K 4 -8
  radio J 8 -5
  """

// If U doesn't know S, it keeps a link to V that cuts the line from S to T.
pub const fence = """
  range 14
  radio S 0 0
  radio U 1 7
  radio V 1 -7
  radio W 11 10
  radio T 15 0
  """

// The way from C to B is by D and A. At tick 20, E wakes between C and D.
pub const late_riser = """
  range 5
  radio A 1 3
  radio B 5 0
  radio C 3 8
  radio D 0 7
  radio E 2 10
  crash E from 0 until 20
  """
