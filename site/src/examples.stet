// Pedigrees to try. Comet's is historical, and the others are made up.

pub table Example | title: Str                     | text: Str {
  linebred        | "A linebred ranch bull"        | linebred_bull
  half_siblings   | "Half brother and half sister" | half_sibling_calf
  comet           | "Comet, the Shorthorn of 1804" | shorthorn_comet
  patchy          | "Patchy records"               | patchy_records
  impossible      | "An impossible pedigree"       | reused_name
}

const linebred_bull = """
  Ranger, Sundance, Juniper
  Sundance, Domino, Clementine
  Juniper, Cody, Sage
  Cody, Domino, Willow
  Clementine, Big Timber, Opal
  Sage, Big Timber, ?
  Willow, ?, Opal
  Domino, Old Prince, Belle
  Big Timber, Old Prince, Pearl
  Belle, Old Prince, Maud
  """

const half_sibling_calf = """
  Rusty, Boone, Hazel
  Boone, Chief, Dolly
  Hazel, Chief, Fern
  """

const shorthorn_comet = """
  # Charles Colling's bull, abridged
  Comet, Favourite, Young Phoenix
  Young Phoenix, Favourite, Phoenix
  Favourite, Bolingbroke, Phoenix
  Phoenix, Foljambe, Lady Maynard
  Bolingbroke, Foljambe, Young Strawberry
  Young Strawberry, Dalton Duke, Lady Maynard
  """

const patchy_records = """
  Drifter, Smoky, Tag 114
  Smoky, unknown, Tag 62
  Tag 114, unknown, Tag 31
  Tag 62, Blackjack, unknown
  """

const reused_name = """
  # Two bulls were both called Duke
  Scout, Duke, Poppy
  Duke, Baron, Rosie
  Rosie, Tex, Lady
  Tex, Duke, Mabel
  """
