test parse_command {
  "Hint"     => :hint
  "hint 2"   => none
  "undo"     => :undo(1)
  "U"        => :undo(1)
  "UNDO 2"   => :undo(2)
  "u 15"     => :undo(15)
  "undo 0"   => none
  "undo 16"  => none
  "undo -1"  => none
  "undo all" => none
  "undo 1 1" => none
  "5"        => :join(4)
  "\t1\r"    => :join(0)
  "TRY  3"   => :preview(2)
  "t 1"      => :preview(0)
  "Board"    => :board
  "b"        => :board
  "HELP"     => :help
  "h"        => :help
  "?"        => :help
  "Quit"     => :quit
  "q"        => :quit
  "try 6"    => none
  "quit 2"   => none
}
