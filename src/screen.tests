// Reads a drawn board back as a player would, and expects every cell in it to make sense.
import ./model { Managers, Model }
import ./relatives { Relative }

fn cells_in(rows: [Text], lane: Int) -> List<Text> {
  rows.map(row => copy row.pad_end(80)[16 * lane..16 * lane + 16].trim())
}

// A cell such as "Grandma  ooo" gives one entry for each item.
fn read_cart(cell: Str) -> List<Relative> {
  [title, marks] = cell.words().list() else panic("a cell isn't a shopper: {cell}")
  relative = Relative.all.first_where(it => it.title == title) else panic("who is {title}?")
  expect marks == (if relative.side == :you { "o" } else { "#" }).repeat(marks.size)
  List.filled(marks.size, relative)
}

fn read_managers(line: Str) -> Managers? {
  counts = try (try line.strip_prefix("Managers caused: you ")).strip_suffix(".")
  (yours, hers) = counts.cut_text(", Maureen ")
  Managers { yours: try yours.to_int(), hers: try (try hers).to_int() }
}

// Reads lines that hold a board and nothing else.
pub fn read_board(lines: [Text]) -> Model {
  managers = read_managers(lines[1])
  gap = if managers is none { 1 } else { 2 }
  expect lines[gap] == "" and lines.all(line => line.size < 80)
  var lanes = List<List<Relative>>(), yours = List<Int>(), hers = List<Int>()
  for lane in 0..5 {
    var cells = cells_in(lines[gap + 1..], lane)
    while cells.last() == "" { _ = cells.pop() }

    // The players stand behind the queue.
    if cells.last() == ">> MAUREEN <<" {
      hers.push(lane)
      _ = cells.pop()
    }

    if cells.last() == ">> you <<" {
      yours.push(lane)
      _ = cells.pop()
    }

    sign = if yours.has(lane) or hers.has(lane) { " STOPPED ==" } else { "===========" }
    expect cells[0] == "[{lane + 1}]{sign}"
    lanes.push(cells[1..].flat_map(cell => read_cart(cell)))
  }

  ([you], [maureen]) = (yours, hers) else panic("each player has to be drawn once")
  minute = lines[0][2..4].to_int() else panic("the board has no clock")
  moves = if lines[0].starts_with("9:00") { 30 } else { minute - 30 }
  (mover_at, other_at) = if moves % 2 == 0 { (you, maureen) } else { (maureen, you) }
  model = Model { lanes, mover_at, other_at, moves, managers }

  turns = (30 - moves) / 2
  closing = if model.is_over() {
    ""
  } else {
    ", {turns} turn{if turns == 1 { "" } else { "s" }} to closing"
  }

  counts = "yours {model.items(:you)} (o), Maureen's {model.items(:maureen)} (#)"
  expect lines[0][4..] == " pm{closing}. Items left: {counts}."
  model
}

// Whether a board starts at this line, other than one that `try` pictures.
pub fn is_heading(line: Str) -> Bool { line.contains("Items left:") and not line.starts_with("?") }

// Reads the first board among these lines, whether it's real or only pictured.
pub fn first_board(lines: [Text]) -> Model {
  top = lines.find_where(line => line.contains("Items left:")) else panic("no board was drawn")
  rest = lines[top..]
  signs = rest.find_where(line => line.contains("[1]")) else panic("a board has no lanes")
  rows = rest[signs..]
  height = rows.find_where(line => line.is_empty()) else rows.size
  drawn = rest[..signs + height]
  if is_heading(drawn[0]) { return read_board(drawn) }

  expect drawn.all(line => line.starts_with("?"))
  read_board(drawn.map(line => copy line[1..].trim_prefix(" ")))
}
