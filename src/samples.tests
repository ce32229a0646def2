// What several files' tests share.
import system { FakeEnv }
import ./game { Action }

pub fn at_home() -> FakeEnv {
  var env = FakeEnv.new()
  env.vars["HOME"] = "home"
  env
}

// A game on peach 77. The four below go from the worst to the best.
pub data Sample {
  keys: Text,
  wells: Int,
  plantings: Text,  // as the screen puts it
  last_turn: Int,
}

pub const poor = Sample {
  keys: "ssddd ",
  wells: 2,
  plantings: "1 planting by turn 5",
  last_turn: 199,
}

pub const four = Sample {
  keys: "ssdddwwwwwa wddddsssd sssssssaa ddddddwwwwwdd ",
  wells: 7,
  plantings: "4 plantings by turn 42",
  last_turn: 195,
}

pub const slow = Sample {
  keys: "ssdddwwwwwaa sssaaaaaaa ssssssaaaaaaaaassssssa ",
  wells: 7,
  plantings: "3 plantings by turn 44",
  last_turn: 189,
}

pub const quick = Sample {
  keys: "aaas sddddddwwwwd wwddaaaaaa ",
  wells: 7,
  plantings: "3 plantings by turn 26",
  last_turn: 184,
}

pub fn Sample.is_best_on(self, screen: Str) -> Bool {
  screen.contains("Best: {@wells} wells") and screen.contains(@plantings)
}

pub fn Sample.has_settled_on(self, screen: Str) -> Bool {
  screen.contains("No. 77, turn {@last_turn}") and screen.contains("reach {@wells} of 7 wells")
}

// On peach 77, these keys pick up a spore of each mold.
pub const fills_the_pouch = "aaaassdddddddssssdddwwwwwwwwww"

// This plants whichever spore is in her hand, which on peach 1 is always the solution's.
pub fn keys_of(actions: [Action]) -> Text {
  var keys = ""
  for action in actions {
    keys.add(match action {
      :walk(direction) => ["w", "s", "a", "d"][Int(direction)]
      :wait => "."
      :plant(_) => " "
    })
  }

  keys
}
