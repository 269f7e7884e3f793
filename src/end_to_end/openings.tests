// The ways that many of the scripts begin. Each lists its shelters and one reader, so a test can go
// on with more readers or with its steps.

// Each has a share of 1.
pub const two_tiny_shelters = """
  shelter a 2 of 3
  shelter b 3 of 3
  reader r 2

  """

// In the rest, each has a share of 4.
pub const two_shelters = """
  shelter north 30 of 40
  shelter south 20 of 30
  reader county 8

  """

pub const two_shelters_one_nearly_empty = """
  shelter north 30 of 40
  shelter south 18 of 20
  reader county 8

  """

pub const three_shelters = """
  shelter north 50 of 60
  shelter south 40 of 50
  shelter east 40 of 50
  reader county 12

  """

pub const four_shelters = """
  shelter north 30 of 40
  shelter south 20 of 30
  shelter east 20 of 30
  shelter west 30 of 40
  reader county 16

  """
