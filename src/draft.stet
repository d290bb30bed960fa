// The paint pots, and the draft in which the two painters share them out.
import random

pub const color_count = 4
pub const pot_count = 2 * color_count

pub type Color = red | amber | green | blue
pub type Painter = player | computer
pub type PotIndex = Int where 0 <= it < pot_count
type PotSize = Int where 2 <= it <= 4

// One coat paints one panel.
pub data Pot { color: Color, coats: PotSize }

// How many coats of each color one painter has.
pub type Shelf = [Size; color_count]

pub type Draft {
  pub readonly pots: [Pot; pot_count],
  pub readonly owners: [Painter?; pot_count],
  pub readonly first: Painter,
}
  // Neither painter gets more than their share of the picks.
  claim 0 <= pots_of(@owners, @first) - pots_of(@owners, @first.rival()) <= 1

pub spec fn pots_of(owners: [Painter?], painter: Painter) -> Int {
  owners.count(owner => owner == painter)
}

// The coats of one color in all the pots that a painter has picked.
pub spec fn Draft.picked_coats(self, painter: Painter, color: Color) -> Int {
  range_list(0, pot_count).sum(index => {
    if @owners[index] == painter and @pots[index].color == color { @pots[index].coats } else { 0 }
  })
}

pub type PotTaken {}

pub fn Painter.rival(self) -> Painter {
  claim result != self

  match self {
    :player => :computer
    :computer => :player
  }
}

// Deals two pots of each color.
pub fn deal(edit rng: random.Rng) -> [Pot; pot_count] {
  var pots = [Pot { color: :red, coats: 2 }; pot_count]
  for index, edit pot in pots {
    pot = Pot { color: Color.all[index / 2], coats: rng.between(2, 4) }
  }

  pots
}

pub fn Draft.new(pots: [Pot; pot_count], first: Painter) -> Draft {
  claim result.pots == pots and result.first == first
  claim every owner in result.owners { owner is none }

  Draft { pots, owners: [none; pot_count], first }
}

// Returns who picks next, or none when every pot is taken. The painters simply alternate.
pub fn Draft.turn(self) -> Painter? {
  claim (result is none) == @owners.all(owner => owner is not none)
  claim if result is some(painter) {
    (painter == @first) == (pots_of(@owners, :player) == pots_of(@owners, :computer))
  }

  taken = @owners.count(owner => owner is not none)
  if taken == pot_count { return none }
  if taken % 2 == 0 { @first } else { @first.rival() }
}

pub fn Draft.free_pots(self) -> List<PotIndex> {
  claim every pot: PotIndex { result.has(pot) == (@owners[pot] is none) }

  var free = List<PotIndex>()
  for index, owner in @owners {
    if owner is none { free.push(index) }
  }

  free
}

pub spec fn Draft.is_last_pot(self, pot: PotIndex) -> Bool {
  every other: PotIndex { (@owners[other] is none) == (other == pot) }
}

// Returns the last pot, if it's the only one left.
pub fn Draft.forced_pot(self) -> PotIndex? {
  claim every pot: PotIndex { (result == pot) == @is_last_pot(pot) }

  if @free_pots() is [only] { only } else { none }
}

// Gives a pot to the painter whose turn it is.
pub fn Draft.pick(edit self, index: PotIndex) {
  claim fails == ((old @owners)[index] is not none)
  claim if fails { identical(self, old self) }
  claim if succeeds { @owners[index] is some(owner) and owner == (old self).turn() }
  claim every other in 0..pot_count {
    if other != index { @owners[other] == (old @owners)[other] }
  }

  claim @pots == old @pots and @first == old @first

  if @owners[index] is not none { fail PotTaken {} }
  @owners[index] = @turn()
}

pub fn Draft.shelf(self, painter: Painter) -> Shelf {
  claim every color: Color { result[Int(color)] == @picked_coats(painter, color) }

  var shelf: Shelf = [0; color_count]
  for index, pot in @pots {
    if @owners[index] == painter { shelf[Int(pot.color)] += pot.coats }
  }

  shelf
}

pub proof fn each_painter_gets_paint(draft: Draft, painter: Painter) {
  require draft.turn() is none
  claim draft.shelf(painter).any(coats => coats > 0)

  prove pots_of(draft.owners, painter) > 0

  index = draft.owners.find_where(owner => owner == painter) else 0
  prove draft.owners[index] == painter
  prove draft.picked_coats(painter, draft.pots[index].color) > 0
  prove draft.shelf(painter)[Int(draft.pots[index].color)] > 0
}
