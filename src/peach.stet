// The peach's skin, and how molds grow over it.
part proofs/peach, proofs/places

import ./grid { Placement, Spot, area, around, placed, shifted, touches }

pub type Mold = blue | green | violet | gray

// How much wear a cell's skin takes before it gives way to mold.
pub const toughness = 80

pub type Wear = Int where 0 <= it < toughness

pub type Cell =
  | skin(Wear)  // bare for now
  | road        // bare for good
  | mold(Mold)

pub type Cells = [Cell; area]

pub type Peach { pub readonly cells: Cells, pub readonly bruised: [Bool; area] }
  // Different molds never touch, even at a corner.
  claim every a: Spot, b: Spot {
    if touches(a, b) and @cells[a] is :mold(one) and @cells[b] is :mold(other) { one == other }
  }

// Returns a peach with no mold on it. Mold will never enter the spots in `roads`.
pub fn Peach.new(bruises: [Spot], roads: [Spot]) -> Peach {
  claim every spot in roads { result.cells[spot] == :road }
  claim every spot: Spot { roads.has(spot) or result.cells[spot] == :skin(0) }
  claim every spot: Spot { result.bruised[spot] == bruises.has(spot) }

  var cells: Cells = [:skin(0); area], bruised = [false; area]
  for spot in roads { cells[spot] = :road }
  for spot in bruises { bruised[spot] = true }
  Peach { cells, bruised }
}

pub fn Peach.is_bare(self, spot: Spot) -> Bool { @cells[spot] is not :mold(_) }

pub type Unplantable = on_mold | on_road | beside_rival

// Returns the reason why this mold can't be planted here, or none if it can.
pub fn Peach.refusal(self, spot: Spot, mold: Mold) -> Unplantable? {
  match @cells[spot] {
    :mold(_) => :on_mold
    :road => :on_road
    :skin(_) if touches_rival(@cells, spot, mold) => :beside_rival
    :skin(_) => none
  }
}

// A spore takes on any skin that no rival touches.
pub spec fn is_plantable(peach: Peach, spot: Spot, mold: Mold) -> Bool {
  peach.cells[spot] is :skin(_)
    and every other: Mold { other == mold or not touches_mold(peach.cells, spot, other) }
}

// Says whether `after` is `before` with this one cell of mold added.
pub spec fn is_planted(before: Peach, spot: Spot, mold: Mold, after: Peach) -> Bool {
  after.bruised == before.bruised
    and after.cells[spot] == :mold(mold)
    and every other: Spot { other == spot or after.cells[other] == before.cells[other] }
}

fn touches_rival(cells: Cells, spot: Spot, mold: Mold) -> Bool {
  claim result == any near: Spot {
    touches(spot, near) and cells[near] is :mold(other) and other != mold
  }

  around(spot).any(near => cells[near] is :mold(other) and other != mold)
}

pub fn Peach.plant(edit self, spot: Spot, mold: Mold) {
  claim fails == ((old self).refusal(spot, mold) is not none)
  claim succeeds == is_plantable(old self, spot, mold)
  claim if succeeds { @life() < (old self).life() }
  claim @bruised == old @bruised
  claim if succeeds {
    (old @cells)[spot] is :skin(_) and @cells[spot] == :mold(mold)
  }

  claim every other: Spot {
    if fails or other != spot { @cells[other] == (old @cells)[other] }
  }

  if @refusal(spot, mold) is some(reason) { fail reason }
  @cells[spot] = :mold(mold)
}

// Advances every colony by one turn. Each pass reads only what was there before it began, so the
// order in which cells are visited can't favor a mold.
pub fn Peach.grow(edit self) {
  // Roads stay roads, and mold stays as it is.
  claim every spot: Spot {
    if (old @cells)[spot] is not :skin(_) { @cells[spot] == (old @cells)[spot] }
  }

  // Skin becomes a road if it touches two different molds, or if a mold claims it while a rival
  // claims a cell beside it. No other skin does.
  claim every spot: Spot {
    if (old @cells)[spot] is :skin(_) {
      (@cells[spot] == :road) == (touches_two_molds(old @cells, spot) or is_tied(old self, spot))
    }
  }

  // A mold gets just the cells that it claims without a tie, and it only claims ones that it
  // touches.
  claim every spot: Spot, mold: Mold {
    if (old @cells)[spot] is :skin(_) {
      (@cells[spot] == :mold(mold))
        == (claims(old self, spot, mold) and not is_tied(old self, spot))
    }
  }

  // All other skin keeps its wear, and gains this turn's.
  claim every spot: Spot {
    if (old @cells)[spot] is :skin(before) and @cells[spot] is :skin(after) {
      after == before + wear_gained(old self, spot)
    }
  }

  claim @bruised == old @bruised

  // Nothing heals, and skin that mold touches always wears.
  claim every spot: Spot { life_left(@cells[spot]) <= life_left((old @cells)[spot]) }
  claim every spot: Spot {
    if is_wearing(old @cells, spot) { life_left(@cells[spot]) < life_left((old @cells)[spot]) }
  }

  claim (old self).is_settled() or @life() < (old self).life()

  proposed = @proposals()
  prove every spot: Spot { is_proposed_by_the_rules(self, spot, proposed[spot]) } by {
    a_proposal_follows_the_rules(self, spot)
  }

  prove every spot: Spot { is_next(self, spot, outcome(@cells[spot], proposed, spot)) } by {
    an_outcome_follows_the_rules(self, proposed, spot)
  }

  @cells = outcomes(@cells, proposed)
}

// The same as `grow`, in a form that claims can call.
pub fn Peach.grown(self) -> Peach {
  var peach = copy self
  peach.grow()
  peach
}

pub spec fn touches_mold(cells: Cells, spot: Spot, mold: Mold) -> Bool {
  any near: Spot { touches(spot, near) and cells[near] == :mold(mold) }
}

spec fn touches_two_molds(cells: Cells, spot: Spot) -> Bool {
  any one: Mold, other: Mold {
    one != other and touches_mold(cells, spot, one) and touches_mold(cells, spot, other)
  }
}

// The numbers in this rule and the next are the ones in NOTES.md. They're written out, and so are
// the neighbors, so that a slip in `toughness` or in the order of `around` can't change them too.
spec fn wear_gained(peach: Peach, spot: Spot) -> Int {
  opaque
  sides = mold_at(peach.cells, shifted(spot, 0, -1))
    + mold_at(peach.cells, shifted(spot, 0, 1))
    + mold_at(peach.cells, shifted(spot, -1, 0))
    + mold_at(peach.cells, shifted(spot, 1, 0))
  corners = mold_at(peach.cells, shifted(spot, -1, -1))
    + mold_at(peach.cells, shifted(spot, 1, 1))
    + mold_at(peach.cells, shifted(spot, 1, -1))
    + mold_at(peach.cells, shifted(spot, -1, 1))
  if peach.bruised[spot] { 4 * sides + 2 * corners } else { 2 * sides + corners }
}

// A mold claims the skin that wears through this turn, if no other mold touches it.
spec fn claims(peach: Peach, spot: Spot, mold: Mold) -> Bool {
  peach.cells[spot] is :skin(wear)
    and wear + wear_gained(peach, spot) >= 80
    and touches_mold(peach.cells, spot, mold)
    and not touches_two_molds(peach.cells, spot)
}

spec fn is_tied(peach: Peach, spot: Spot) -> Bool {
  any near: Spot, one: Mold, other: Mold {
    touches(spot, near) and one != other and claims(peach, spot, one) and claims(peach, near, other)
  }
}

spec fn mold_at(cells: Cells, spot: Spot) -> Int {
  if cells[spot] is :mold(_) { 1 } else { 0 }
}

fn Peach.proposals(self) -> Cells {
  claim every spot: Spot { result[spot] == proposal(@cells, spot, @bruised[spot]) }

  var proposed = @cells
  for spot in 0..area { proposed[spot] = proposal(@cells, spot, @bruised[spot]) }
  proposed
}

// Returns what a cell would become this turn if no other cell changed.
fn proposal(cells: Cells, spot: Spot, is_bruised: Bool) -> Cell {
  claim if cells[spot] is :skin(_) and result is :mold(mold) { touches_mold(cells, spot, mold) }

  :skin(wear) = cells[spot] else return cells[spot]
  mold = mold_beside(cells, spot) else return cells[spot]
  if touches_rival(cells, spot, mold) { return :road }

  worn = wear + pressure(cells, spot) * if is_bruised { 2 } else { 1 }
  if worn < toughness { :skin(worn) } else { :mold(mold) }
}

// Returns one of the molds that touch this cell.
pub fn mold_beside(cells: Cells, spot: Spot) -> Mold? {
  claim if result is some(mold) { touches_mold(cells, spot, mold) }
  claim if result is none {
    every mold: Mold { not touches_mold(cells, spot, mold) }
  }

  for near in around(spot) {
    if cells[near] is :mold(mold) { return mold }
  }

  none
}

// Mold along a side wears a cell twice as fast as mold at a corner, which keeps colonies round.
fn pressure(cells: Cells, spot: Spot) -> Int {
  var total = 0
  for index, near in around(spot) {
    if cells[near] is :mold(_) {
      total += if index < 4 { 2 } else { 1 }
    }
  }

  total
}

fn outcomes(before: Cells, proposed: Cells) -> Cells {
  claim every spot: Spot { result[spot] == outcome(before[spot], proposed, spot) }

  var after = proposed
  for spot in 0..area { after[spot] = outcome(before[spot], proposed, spot) }
  after
}

// Rivals that propose to take neighboring cells would touch, so neither gets its cell.
fn outcome(before: Cell, proposed: Cells, spot: Spot) -> Cell {
  is_contested =
    before is :skin(_) and proposed[spot] is :mold(mold) and touches_rival(proposed, spot, mold)
  if is_contested { :road } else { proposed[spot] }
}

// Says whether no mold touches any skin, so that nothing can grow any more. Skin that roads have
// sealed off stays bare.
pub fn Peach.is_settled(self) -> Bool {
  claim result == every spot: Spot { not is_wearing(@cells, spot) }

  for spot in 0..area {
    if is_wearing(@cells, spot) { return false }
  }

  true
}

fn is_wearing(cells: Cells, spot: Spot) -> Bool {
  claim result
    == (cells[spot] is :skin(_)
      and any near: Spot { touches(spot, near) and cells[near] is :mold(_) })

  cells[spot] is :skin(_) and mold_beside(cells, spot) is not none
}

// Returns the peach as it will end if nothing more is planted.
pub fn Peach.settled(self) -> Peach {
  claim terminates
  claim never panics
  claim result.is_settled()
  claim result == ending(self)
  claim if @is_settled() { result == self }

  var peach = copy self
  while not peach.is_settled() {
    invariant ending(peach) == ending(self)
    decreases peach.life()

    peach.grow()
  }

  peach
}

// The peach that waiting really ends in: the first that's settled, going one turn at a time.
pub spec fn ending(peach: Peach) -> Peach {
  decreases peach.life()

  if peach.is_settled() { peach } else { ending(peach.grown()) }
}

// How much more wear all of the skin can take.
pub spec fn Peach.life(self) -> Int { @cells.sum(cell => life_left(cell)) }

spec fn life_left(cell: Cell) -> Int {
  if cell is :skin(wear) { toughness - wear } else { 0 }
}
