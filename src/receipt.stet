// The final receipt, which itemizes your waiting.
import unicode
import ./board { clock }
import ./checkout { lane_number }
import ./relatives { Relative, Side }
import ./visit { Visit }

const width = 42

fn row(label: Str, amount: Str) -> Text { "{label} {amount.pad_start(width - label.size - 1)}" }

fn in_minutes(minutes: Int) -> Text { "{minutes} MIN" }

// You wait through the scan after your move, and the one after Maureen's if there is one.
fn waiting_rows(visit: Visit) -> List<Text> {
  visit.turns.chunks(2).map(round => {
    yours = round[0]
    row(
      "{clock(yours.started)} LANE {lane_number(yours.lane)} {yours.stoppage.entry}",
      in_minutes(round.size),
    )
  })
}

fn minutes_held(visit: Visit, relative: Relative) -> Int {
  visit.turns.count(turn => turn.in_your_lane.has(relative))
}

// The time that a household spent in your lane, and who had the worst of it.
fn household_rows(visit: Visit, side: Side) -> List<Text> {
  household = Relative.all.filter(relative => relative.side == side)
  total = household.sum(relative => minutes_held(visit, relative))
  var rows: List<Text> = [
    row("{side.owner.upper_ascii()} FAMILY, HELD UP BY YOU", in_minutes(total)),
  ]
  if total > 0 and household.max_by(relative => minutes_held(visit, relative)) is some(worst) {
    rows.push(row("  INCL. {worst.title.upper_ascii()}", in_minutes(minutes_held(visit, worst))))
  }

  rows
}

pub fn print(visit: Visit, moves_returned: Int = 0, hints_asked: Int = 0) -> List<Text> {
  rule = "-".repeat(width)
  var rows: List<Text> = [
    unicode.center("KWIK-WAIT FOODS", width),
    unicode.center("CUSTOMER COPY", width),
    rule,
  ]
  rows += waiting_rows(visit)
  rows += [row("TOTAL WAITING", in_minutes(visit.game.minutes)), rule]
  for side in Side.all { rows += household_rows(visit, side) }
  rows.push(row("MANAGERS CAUSED", "{visit.game.managers_caused(:you)}"))
  if moves_returned > 0 { rows.push(row("MOVES RETURNED", "{moves_returned}")) }
  if hints_asked > 0 { rows.push(row("HINTS", "{hints_asked}")) }
  rows += [
    rule,
    row("1 LEMON", "NOT SCANNED"),
    row("AMOUNT DUE", "0.00"),
    "",
    unicode.center("PLEASE TRY OUR OTHER LOCATIONS", width),
  ]

  torn_edge = "  {"\\/".repeat(width / 2 + 2)}"
  [torn_edge] + rows.map(it => "  | {it.pad_end(width)} |") + [torn_edge]
}
