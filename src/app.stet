// The state of the interface, and what the player can do to it. It knows nothing about the screen.
import ./game { Action, Game, Refusal }
import ./grid { Direction }
import ./orchard
import ./peach { Mold }

pub type App {
  pub readonly number: u32,
  pub readonly game: Game,
  pub readonly in_hand: Mold? = none,     // the spore that she's ready to plant
  pub readonly refusal: Refusal? = none,  // why the last key did nothing
}

pub fn App.new(number: u32) -> App {
  game = Game.new(orchard.pick(number).layout) catch _ {
    panic("the orchard has played this layout")
  }

  App { number, game }
}

pub fn App.walk(edit self, direction: Direction) { @act(:walk(direction)) }

pub fn App.wait(edit self) { @act(:wait) }

pub fn App.plant(edit self) {
  if @in_hand is some(mold) { @act(:plant(mold)) } else { @refusal = :no_spore }
}

// Takes a spore of this mold in hand, or puts it away if it's there already.
pub fn App.choose(edit self, mold: Mold) {
  if not @game.pouch.has(mold) {
    @refusal = :no_spore
    return
  }

  @refusal = none
  @in_hand = if @in_hand == mold { none } else { mold }
}

fn App.act(edit self, action: Action) {
  carried = @game.pouch.size
  @game.act(action) catch reason {
    @refusal = reason
    return
  }

  @refusal = none
  if action is :plant(_) { @in_hand = none }
  if @game.pouch.size > carried { @in_hand = @game.pouch.last() }
}
