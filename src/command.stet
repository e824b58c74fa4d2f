// Reads a line that the player has typed.
import ./checkout { Lane, lane_count }
import ./game { closing_time }

// How many of your moves to take back. A whole game has no more than this.
pub type UndoCount = Int where 1 <= it <= closing_time / 2

pub type Command =
  | join(Lane)
  | preview(Lane)
  | undo(UndoCount)
  | hint
  | board
  | spoiler
  | help
  | quit

fn parse_lane(word: Str) -> Lane? {
  claim every lane: Lane { (result == lane) == (word.to_int() == lane + 1) }

  number = try word.to_int()
  if 1 <= number <= lane_count { number - 1 } else { none }
}

// A line is a move if it has just one word, and that's the number of a lane.
pub spec fn is_typed_move(line: Str, lane: Lane) -> Bool {
  words = line.lower_ascii().word_list()
  words.size == 1 and parsed_int(words[0]) == lane + 1
}

pub fn parse_command(line: Str) -> Command? {
  claim every lane: Lane { (result == :join(lane)) == is_typed_move(line, lane) }

  match line.lower_ascii().words().list() {
    ["hint"] => :hint
    ["board" | "b"] => :board
    ["spoiler"] => :spoiler
    ["help" | "h" | "?"] => :help
    ["quit" | "q"] => :quit
    ["try" | "t", word] => :preview(try parse_lane(word))
    ["undo" | "u"] => :undo(1)
    ["undo" | "u", word] => :undo(try UndoCount.of(try word.to_int()))
    [word] => :join(try parse_lane(word))
    else => none
  }
}
