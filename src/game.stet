// One game: the mite, her spores, and the score.
part proofs/game

import ./grid { Direction, Spot, area, around, is_step, shares_side, step }
import ./peach { Mold, Peach, ending, is_plantable, is_planted, toughness }
import ./routes { distances, is_reachable }

pub data Spore { spot: Spot, mold: Mold }

// How a peach starts out. The nest covers its spot and the eight around it.
pub data Layout {
  nest: Spot,
  wells: List<Spot> = [],
  bruises: List<Spot> = [],
  colonies: List<Spore> = [],  // already planted
  spores: List<Spore> = [],    // lying about, to be picked up
}

pub type Action = walk(Direction) | wait | plant(Mold)

pub type Refusal = settled | blocked | no_spore | unplantable(peach.Unplantable)

pub type Game {
  pub readonly peach: Peach,
  pub readonly nest: Spot,
  pub readonly wells: List<Spot>,
  pub readonly spores: List<Spore>,
  pub readonly mite: Spot,
  pub readonly pouch: List<Mold> = [],
  pub readonly turn: Size = 0,
}
  // The nest and the wells are never overgrown.
  claim @peach.cells[@nest] == :road
  claim every spot in around(@nest) { @peach.cells[spot] == :road }
  claim every well in @wells { @peach.cells[well] == :road }

  // However she plays, a game can't go on for ever, since each turn uses up some of the skin.
  claim @turn + @peach.life() <= area * toughness

// Fails if one of the layout's colonies can't be planted.
pub fn Game.new(layout: Layout) -> Game {
  claim if succeeds {
    result.nest == layout.nest
      and result.mite == layout.nest
      and result.wells == layout.wells
      and result.spores == layout.spores
      and result.pouch.is_empty()
      and result.turn == 0
  }

  // The colonies are all there, and there's no other mold.
  claim if succeeds {
    every spot: Spot, mold: Mold {
      (result.peach.cells[spot] == :mold(mold)) == layout.colonies.has(Spore { spot, mold })
    }
  }

  claim if succeeds {
    every spot: Spot { result.peach.bruised[spot] == layout.bruises.has(spot) }
  }

  // All the rest is fresh skin, apart from the nest and the wells.
  claim if succeeds {
    every spot: Spot {
      result.peach.cells[spot] is :skin(0) | :mold(_)
        or spot == layout.nest
        or around(layout.nest).has(spot)
        or layout.wells.has(spot)
    }
  }

  var roads = copy layout.wells
  roads.push(layout.nest)
  roads.extend(around(layout.nest))
  var peach = Peach.new(layout.bruises, roads)
  for colony in layout.colonies { peach.plant(colony.spot, colony.mold) }
  Game { peach, nest: layout.nest, wells: layout.wells, spores: layout.spores, mite: layout.nest }
}

// Fails if the game refuses one of the actions.
pub fn Game.replay(layout: Layout, actions: [Action]) -> Game {
  claim succeeds == (played(layout, actions) is not none)
  claim if succeeds { played(layout, actions) == result }
  claim if succeeds { result.nest == layout.nest and result.wells == layout.wells }

  proof a_prefix_can_be_played(layout, actions, 0)
  var game = Game.new(layout)
  for index, action in actions {
    invariant played(layout, actions[..index]) == game

    proof a_prefix_can_be_played(layout, actions, index + 1)
    game.act(action)
  }

  game
}

// The game that these actions lead to, or none if one of them is refused.
pub spec fn played(layout: Layout, actions: [Action]) -> Game? {
  last = actions.last() else return started(layout)
  (try played(layout, actions[..actions.size - 1])).after(last)
}

// The same as `Game.new`, in a form that `played` can call.
fn started(layout: Layout) -> Game? {
  claim terminates
  claim never panics

  Game.new(layout) catch _ { none }
}

// Returns the game after this action, or none if it's refused.
pub fn Game.after(self, action: Action) -> Game? {
  claim terminates
  claim never panics

  var game = copy self
  game.act(action) catch _ { return none }
  game
}

pub fn Game.is_over(self) -> Bool { @peach.is_settled() }

// Returns the reason why the mite can't do this now, or none if she can.
pub fn Game.refusal(self, action: Action) -> Refusal? {
  if @is_over() { return :settled }
  match action {
    :walk(direction) if not @peach.is_bare(step(@mite, direction)) => :blocked
    :walk(_) | :wait => none
    :plant(mold) if not @pouch.has(mold) => :no_spore
    :plant(mold) => :unplantable(try @peach.refusal(@mite, mold))
  }
}

// Walking and waiting take a turn, in which the molds grow. Planting takes no time.
pub fn Game.act(edit self, action: Action) {
  claim terminates
  claim never panics
  claim fails == ((old self).refusal(action) is not none)
  claim succeeds == is_allowed(old self, action)
  claim if fails { identical(self, old self) }

  // A walk goes the way that was asked, and nothing else moves her.
  claim if succeeds and action is :walk(direction) {
    is_step(old @mite, direction, @mite)
  } else {
    @mite == old @mite
  }

  // She moves one cell at a time, and never onto mold.
  claim @mite == old @mite
    or (shares_side(old @mite, @mite) and (old @peach).cells[@mite] is not :mold(_))

  claim @nest == old @nest and @wells == old @wells

  // Every step or wait grows the molds once.
  claim if succeeds and action is not :plant(_) { @peach == (old @peach).grown() }
  claim if succeeds and action is not :plant(_) { @turn == old @turn + 1 }

  // Planting puts mold on the cell that she stands on, and on no other. It takes no turn.
  claim if succeeds and action is :plant(mold) {
    is_planted(old @peach, @mite, mold, @peach) and @turn == old @turn
  }

  // A spore leaves the pouch only by being planted.
  claim if succeeds and action is :plant(planted) {
    @spores == old @spores and every mold: Mold {
      @pouch.count_of(mold) == (old @pouch).count_of(mold) - Int(mold == planted)
    }
  }

  // Walking onto a spore moves it to the pouch, with its mold. Loose spores that mold covers are
  // lost, and the rest stay as they lie.
  claim if succeeds and action is not :plant(_) {
    if action is :walk(_)
        and (old @spores).find_where(spore => spore.spot == @mite) is some(found) {
      @pouch == old @pouch + [(old @spores)[found].mold]
        and @spores == uncovered((old @spores).without(found), @peach)
    } else {
      @pouch == old @pouch and @spores == uncovered(old @spores, @peach)
    }
  }

  // Only planting changes how the peach will end.
  claim if action is not :plant(_) { ending(@peach) == ending(old @peach) }

  // A road never closes.
  claim every spot: Spot {
    if (old @peach).cells[spot] == :road { @peach.cells[spot] == :road }
  }

  if @refusal(action) is some(reason) { fail reason }
  match action {
    :walk(direction) => {
      @mite = step(@mite, direction)
      @pick_up()
      @pass_turn()
    }
    :wait => @pass_turn()
    :plant(mold) => {
      @peach.plant(@mite, mold) catch _ { panic("`refusal` has checked the spot") }
      _ = @pouch.remove(@pouch.find(mold) else panic("`refusal` has checked the pouch"))
    }
  }
}

// Until the peach has settled, she can always wait, step onto a bare cell, or plant a spore from
// her pouch where it will take.
pub spec fn is_allowed(game: Game, action: Action) -> Bool {
  not game.peach.is_settled() and match action {
    :walk(direction) => game.peach.cells[step(game.mite, direction)] is not :mold(_)
    :wait => true
    :plant(mold) => game.pouch.has(mold) and is_plantable(game.peach, game.mite, mold)
  }
}

spec fn uncovered(spores: [Spore], peach: Peach) -> [Spore] {
  spores.filter(spore => peach.cells[spore.spot] is not :mold(_))
}

fn Game.pick_up(edit self) {
  if @spores.find_where(spore => spore.spot == @mite) is some(index) {
    @pouch.push(@spores.remove(index).mold)
  }
}

fn Game.pass_turn(edit self) {
  proved require not @is_over()

  @peach.grow()
  @spores.retain(spore => @peach.is_bare(spore.spot))
  @turn += 1
}

// Counts the wells that can be reached from the nest now. It's the final score once the game is
// over.
pub fn Game.score(self) -> Size {
  claim terminates
  claim never panics
  claim result == @wells.count(well => is_reachable(@peach, @nest, well))

  from_nest = distances(@peach, @nest)
  @wells.count(well => from_nest[well] is not none)
}
