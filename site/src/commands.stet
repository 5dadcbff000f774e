// What a player can ask for, and the key and the name that each has.
import widgets/shortcuts { Command }

pub type Action =
  | click
  | fly_itself
  | whole_cave
  | show_rock
  | show_way
  | slow_motion
  | next_cave
  | hunt
  | logbook
  | help

pub const all: List<Command<Action>> = [
  Command { id: :click, label: "Click", keys: "space" },
  Command { id: :fly_itself, label: "Let it fly", keys: "f" },
  Command { id: :whole_cave, label: "Whole cave", keys: "m" },
  Command { id: :slow_motion, label: "Slow motion", keys: "s" },
  Command { id: :show_rock, label: "Show the rock", keys: "r" },
  Command { id: :show_way, label: "Show the way", keys: "w" },
  Command { id: :next_cave, label: "Next cave", keys: "n" },
  Command { id: :hunt, label: "Hunt", keys: "h" },
  Command { id: :logbook, label: "Logbook", keys: "l" },
  Command { id: :help, label: "Help", keys: "?" },
]
