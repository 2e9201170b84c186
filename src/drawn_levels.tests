// Small levels that the tests of the commands share.

pub const pond = "1,1,1,1\n1,20,21,1\n1,22,23,-1\n"
pub const pond_sets = "random 21,20\nrepeat 2x1 -1,22\nrandom 900,901\n"
pub const hall = "7\n8\n7\n"

// Four grasses, and a floor that's a checkerboard of 146 and 147.
pub const field = """
  46,48,48,47,48,48,47,46,47,46,46,48,46,47,46,47
  47,48,134,142,142,142,142,126,47,46,48,48,47,46,47,47
  47,47,136,147,146,147,146,128,46,47,46,134,142,142,126,47
  47,48,136,146,147,146,147,128,48,48,47,136,147,146,128,46
  46,48,136,147,146,147,146,128,46,46,46,136,146,147,128,46
  46,47,107,112,112,112,112,104,47,47,47,107,112,112,104,47
  47,48,47,47,47,46,47,48,47,46,48,48,47,47,48,47
  46,48,48,47,47,48,46,48,47,48,47,47,46,47,48,48

  """

pub const court = """
  46,48,48,47,48,47,47,46,46,46,46,46,46,46
  47,134,142,142,142,142,142,142,142,142,126,46,46,47
  48,136,146,147,146,147,146,147,146,147,128,48,47,46
  46,136,147,146,147,147,147,146,147,146,128,48,46,46
  48,136,146,147,146,147,146,147,146,147,128,46,46,48
  46,107,112,112,112,112,112,112,112,112,104,46,47,46
  47,47,48,48,47,47,48,46,46,48,46,48,46,46

  """

// Water has the tiles from 10 to 18. This has a wrong edge at (4, 1) and another at (10, 5).
pub const slipped_pond = """
  1,1,1,1,1,1,1,1,1,1,1,1,1,1,1,1
  1,10,11,11,17,11,11,12,1,1,1,1,1,1,1,1
  1,13,14,14,14,14,14,15,1,1,10,11,11,11,12,1
  1,13,14,14,14,14,14,15,1,1,13,14,14,14,15,1
  1,13,14,14,14,14,14,15,1,1,13,14,14,14,15,1
  1,16,17,17,17,17,17,18,1,1,15,14,14,14,15,1
  1,1,1,1,1,1,1,1,1,1,13,14,14,14,15,1
  1,1,1,1,1,1,1,1,1,1,13,14,14,14,15,1
  1,1,1,1,1,1,1,1,1,1,16,17,17,17,18,1
  1,1,1,1,1,1,1,1,1,1,1,1,1,1,1,1

  """

pub const brook = """
  1,1,1,1,1,1,1,1,1,1,1,1,1,1
  1,10,11,11,11,12,1,1,1,1,1,1,1,1
  1,13,14,14,14,15,1,10,11,11,11,11,12,1
  1,13,14,14,14,15,1,13,14,14,14,14,15,1
  1,13,14,14,14,15,1,13,14,14,14,14,15,1
  1,13,14,14,14,15,1,13,14,14,14,14,15,1
  1,13,14,14,14,15,1,16,17,17,17,17,18,1
  1,16,17,17,17,18,1,1,1,1,1,1,1,1
  1,1,1,1,1,1,1,1,1,1,1,1,1,1

  """

pub const clean_lake = """
  1,1,1,1,1,1,1,1,1,1,1,1,1,1
  1,1,10,11,11,11,11,11,11,11,11,12,1,1
  1,1,13,14,14,14,14,14,14,14,14,15,1,1
  1,1,13,14,14,14,14,14,14,14,14,15,1,1
  1,1,13,14,14,14,14,14,14,14,14,15,1,1
  1,1,13,14,14,14,14,14,14,14,14,15,1,1
  1,1,13,14,14,14,14,14,14,14,14,15,1,1
  1,1,16,17,17,17,17,17,17,17,17,18,1,1
  1,1,1,1,1,1,1,1,1,1,1,1,1,1

  """

// The same, with slips at (8, 3) and (6, 7).
pub const slipped_lake = """
  1,1,1,1,1,1,1,1,1,1,1,1,1,1
  1,1,10,11,11,11,11,11,11,11,11,12,1,1
  1,1,13,14,14,14,14,14,14,14,14,15,1,1
  1,1,13,14,14,14,14,14,13,14,14,15,1,1
  1,1,13,14,14,14,14,14,14,14,14,15,1,1
  1,1,13,14,14,14,14,14,14,14,14,15,1,1
  1,1,13,14,14,14,14,14,14,14,14,15,1,1
  1,1,16,17,17,17,11,17,17,17,17,18,1,1
  1,1,1,1,1,1,1,1,1,1,1,1,1,1

  """

// The grass and two of the edges have variants. The slips are at (4, 1) and (12, 8).
pub const bay = """
  1,3,1,2,1,2,2,2,3,2,1,1,2,1,2,2
  3,10,21,11,27,11,11,12,1,2,1,1,1,3,3,1
  2,13,14,14,14,14,14,15,2,2,10,11,21,11,12,1
  2,13,14,14,14,14,14,15,3,3,13,14,14,14,15,3
  3,13,14,14,14,14,14,15,2,3,13,14,14,14,15,3
  2,16,17,27,17,17,17,18,3,2,13,14,14,14,15,1
  3,2,2,2,3,1,2,1,2,3,13,14,14,14,15,1
  1,3,1,1,1,3,3,1,2,3,13,14,14,14,15,3
  3,3,3,1,2,3,3,1,3,3,16,17,13,17,18,3
  3,1,3,2,2,2,2,2,1,3,3,3,3,2,2,3

  """
