// Compares what the real main prints with the transcripts in golden/, and with README.md.
import server/scenarios { run_command }
import ./main { with_game }

const transcripts = embed "golden/"

fn check_transcript(name: Str, options: Str, input: Str) {
  (_, expected) = transcripts.first_where(it => it.0 == name) else panic("{name} is missing")
  with_game(() => {
    result = run_command(options, input: input)
    expect result.exit_code == 0 and result.stdout == expected.utf8_lossy()
  })
}

test "a mistake in typing is pointed out, and costs no turn" with scenarios {
  input = "1\ntry 1\n\n6\nlemon\ntry\n2 3\n3\n3\n"
  check_transcript("mistakes.txt", "--level attentive --seed 2", input)
}

test "commands may be short, in capitals or among spaces" with scenarios {
  input = "T 3\nb\n?\nh\n 4 \nQ\n"
  check_transcript("short_commands.txt", "--level distracted --seed 9 --moves ''", input)
}

test "the spoiler gives its lanes from the start, and they win" with scenarios {
  options = "--level retired --seed 4294967295 --moves 323245425"
  check_transcript("won_by_the_spoiler.txt", options, "spoiler\n2\n3\n")
}

test "undo takes back the moves that you've made, and no more" with scenarios {
  input = "undo\n2\n1\nundo 3\nu\n1\nundo 0\nUNDO 2\nquit\n"
  check_transcript("undo.txt", "--level attentive --seed 0", input)
}

test "a hint names a win, or else the way back to one" with scenarios {
  (name, options, input) = each(
    (
      "hints_to_a_win.txt",
      "--level attentive --seed 1 --moves 313543",
      "hint\n4\nhint\n2\nhint\n3\n",
    ),
    (
      "hints_without_a_win.txt",
      "--level attentive --seed 7 --moves 515",
      "hint\n1\nhint\nundo 3\nhint\n",
    ),
  )
  check_transcript(name, options, input)
}

test "a hint that misses a win says that it can" with scenarios {
  (name, input) = each(
    ("missed_win_played_on.txt", "hint\n2\n4\n1\n2\n4\n"),
    ("missed_win_undone.txt", "hint\nundo 1\nhint\nquit\n"),
  )
  check_transcript(name, "--seed 4 --moves 541215", input)
}

test "a game ends with its verdict, the receipt and, unless you won, the way back" with scenarios {
  (name, options, input) = each(
    ("moves_that_lose.txt", "--level retired --seed 5 --moves 54234353231", ""),
    ("lost_from_the_start.txt", "--level attentive --seed 4 --moves 213132323", "2\n"),
    ("draw.txt", "--level distracted --seed 6 --moves 53231431512", "hint\n3\n"),
  )
  check_transcript(name, options, input)
}

test "at closing, the verdict goes by the items left" with scenarios {
  (name, options, input) = each(
    ("won_at_closing.txt", "--seed 4 --moves 23232323232323", "try 2\n2\n"),
    ("lost_at_closing.txt", "--seed 126 --moves 23232323232323", "2\n"),
    ("drawn_at_closing.txt", "--seed 3 --moves 21312353131323", "1\n"),
  )
  check_transcript(name, "--level distracted {options}", input)
}

test "with --tiebreak, the verdict counts the managers only in a tie" with scenarios {
  (name, options, input) = each(
    ("tie_won.txt", "--level retired --seed 11 --moves 4141414535", "1\n"),
    ("tie_lost.txt", "--level attentive --seed 16 --moves 41315252121", ""),
    ("tie_drawn.txt", "--level attentive --seed 12 --moves 52513141313", "1\n"),
    ("tie_at_closing.txt", "--level distracted --seed 3 --moves 21312353131323", "1\n"),
    ("tie_after_undo.txt", "--level attentive --seed 18 --moves 21215431", "5\nundo\n5\n3\n1\n"),
    ("tiebreak_not_needed.txt", "--level attentive --seed 6 --moves 52542323212", ""),
    ("tiebreak_unfinished.txt", "--level attentive --seed 7", "help\n5\nspoiler\nquit\n"),
  )
  check_transcript(name, "{options} --tiebreak", input)
}

test "with --tiebreak, every board counts the managers" with scenarios {
  (name, options, input) = each(
    ("managers_before_a_tie.txt", "--seed 16 --moves 4131525212", "try 1\ntry 4\nboard\n1\n"),
    (
      "managers_after_undo.txt",
      "--level retired --seed 4 --moves 51323434",
      "5\nundo 3\nboard\nundo 6\nquit\n",
    ),
    ("managers_from_the_start.txt", "--level distracted --seed 3", "try 5\ntry 2\n5\nquit\n"),
    ("managers_on_the_last_board.txt", "--level retired --seed 4 --moves 513234345252", ""),
  )
  check_transcript(name, "{options} --tiebreak", input)
}

test "without --tiebreak, no board counts the managers" with scenarios {
  input = "try 1\ntry 4\nboard\nhelp\nquit\n"
  check_transcript("managers_without_tiebreak.txt", "--seed 16 --moves 4131525212", input)
}

const readme = embed "../README.md"

test "the example in README.md runs as shown" with scenarios {
  text = readme.utf8_lossy()
  (_, some(rest)) = text.cut_text("    tmp/main --seed 1\n") else panic("there's no example")
  shown = rest.cut_text("\n#").0.lines().filter_map(line => line.strip_prefix("    "))
  expect not shown.is_empty()
  with_game(() => {
    printed = run_command("--seed 1", input: "3\nhint\nquit\n").stdout
    var matched = 0
    for line in printed.lines() {
      if shown.get(matched) == line { matched += 1 }
    }

    expect matched == shown.size
  })
}
