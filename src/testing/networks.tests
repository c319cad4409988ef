// The networks that the examples in several files start from.

// Amy is like ann, but her link is slower than those of the fans beside her.
pub const town = """
  router core east west hill
  link core east 10ms
  link core west 20ms
  link west hill 1ms
  publisher paper takes 30ms
  link paper core 5ms
  advertise paper /news
  item paper /news/today Rain
  reader ann at east
  reader amy at east delay 2ms
  reader fans at east count 200
  reader critics at west count 100
  reader bo at hill
  """

pub const chain = """
  router a b
  publisher paper
  link a b 5ms
  link b paper 5ms
  advertise paper /news
  item paper /news/today Rain
  """

// The routes that are set by hand lead round the ring, and only `a` has another.
pub const ring = """
  router a b c
  link a b 10ms
  link b c 10ms
  link c a 10ms
  route a /x b
  route b /x c
  route c /x a
  publisher paper
  link paper a 1ms
  advertise paper /
  item paper /x
  reader ann at a
  reader cy at c
  """
