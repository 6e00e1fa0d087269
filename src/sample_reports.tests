// What each command should print for tiny fighters, worked out from the pixel-by-pixel model alone.
// Each line is a list of its cells, so the width of a table's columns doesn't matter.
import ./sample_files { TinyFile, names }
import ./samples {
  TinyMove, model, model_advantage, model_punishes, model_wins_in_time, out_of_reach,
}

pub type Lines = List<List<Text>>

// No tiny move is this long, so a longer wait changes nothing.
const longest_wait = 7

// Splits each line that isn't blank wherever it has two spaces or more.
pub fn cells(report: Str) -> Lines {
  report.lines().filter(line => not line.is_blank()).map(line => {
    line.split_text("  ").filter(cell => not cell.is_blank()).map(cell => "{cell.trim()}")
  })
}

// Says for each distance whether it's in a set. The last one stands for all that are beyond it.
fn members(is_member: fn(Int) -> Bool) -> List<Bool> { List.filled_by(out_of_reach + 1, is_member) }

fn intervals(set: [Bool]) -> Text {
  var parts = List<Text>()
  for first in 0..set.size {
    if not set[first] or set.get(first - 1) == true { continue }
    parts.push(match set[first..].find(false) {
      none => "{first}+"
      some(1) => "{first}"
      some(length) => "{first}-{first + length - 1}"
    })
  }

  if parts.is_empty() { "-" } else { parts.join(", ") }
}

fn reach(move: TinyMove, opponent: TinyFile) -> List<Bool> {
  members(d => model(move, TinyMove { stance: opponent.stance, frames: [] }, 0, d) == "left")
}

fn closing_line(fault: Str, faulty: [Text]) -> List<Text> {
  if faulty.is_empty() { return ["There are no moves with {fault}."] }
  ["Moves with {fault}: {faulty.join(", ")}"]
}

pub fn reach_lines(fighter: TinyFile, opponent: TinyFile) -> Lines {
  var lines: Lines = [
    ["A move's reach is the distances from which it hits an opponent who stands still."],
    ["move", "reach", "gaps"],
  ]

  var faulty = List<Text>()
  for at, move in fighter.moves() {
    hits = reach(move, opponent)
    gaps = members(d => not hits[d] and hits[..d].has(true) and hits[d..].has(true))
    lines.push([names[at], intervals(hits), intervals(gaps)])
    if gaps.has(true) { faulty.push(names[at]) }
  }

  lines + [closing_line("a gap", faulty)]
}

pub fn answers_lines(fighter: TinyFile, opponent: TinyFile, reaction: Int) -> Lines {
  var lines: Lines = [
    ["An answer starts with a delay of {reaction} or more, and wins inside the move's reach."],
  ]
  var faulty = List<Text>(), unjudged = List<Text>()
  for at, move in fighter.moves() {
    hits = reach(move, opponent)
    if not hits.has(true) {
      lines.push(["{names[at]}: never hits an opponent who stands still"])
      if move.frames.any(frame => frame.hit != (none, none)) { unjudged.push(names[at]) }
      continue
    }

    var rows: Lines = [], unanswered = copy hits
    for reply_at, reply in opponent.moves() {
      wins = List.filled_by(longest_wait + 1, delay => {
        members(d => delay >= reaction and hits[d] and model_wins_in_time(move, reply, delay, d))
      })

      latest = wins.find_last_where(set => set.has(true)) else continue
      ever = members(d => wins.any(set => set[d]))
      rows.push([names[reply_at], intervals(ever), "{latest} (at {intervals(wins[latest])})"])
      unanswered = members(d => unanswered[d] and not ever[d])
    }

    title = "{names[at]}: reaches {intervals(hits)}"
    if rows.is_empty() {
      lines.push(["{title}; NO ANSWER"])
      faulty.push(names[at])
      continue
    }

    lines.push(
      if unanswered.has(true) {
        ["{title}; unanswered at {intervals(unanswered)}"]
      } else {
        ["{title}; answered at every distance"]
      }
    )

    lines.push(["answer", "can win at", "latest delay"])
    lines.append(rows)
  }

  if not unjudged.is_empty() { lines.push(["Not judged (no reach): {unjudged.join(", ")}"]) }
  lines + [closing_line("no answer", faulty)]
}

// The advantage and the replies that punish, at one distance.
fn cost_cells(move: TinyMove, replies: [TinyMove], reaction: Int, distance: Int) -> List<Text> {
  advantage = match model_advantage(move, replies[0], distance) {
    none => "miss"
    some(frames) => if frames > 0 { "+{frames}" } else { "{frames}" }
  }

  var punishers = List<Text>()
  for at, reply in replies {
    if model_punishes(move, reply, reaction, distance) { punishers.push(names[at]) }
  }

  [advantage, if punishers.is_empty() { "-" } else { punishers.join(", ") }]
}

pub fn punish_lines(fighter: TinyFile, opponent: TinyFile, reaction: Int) -> Lines {
  var lines: Lines = [["Advantage is how many frames sooner the attacker is free."]]
  var safe = List<Text>()
  for at, move in fighter.moves() {
    lines.append([[names[at]], ["distance", "advantage", "punished by"]])
    costs = List.filled_by(out_of_reach + 1, d => cost_cells(move, opponent.moves(), reaction, d))
    var first = 0
    for same in costs.chunks_by(cost => cost) {
      lines.push([intervals(members(d => first <= d < first + same.size))] + same[0])
      first += same.size
    }

    guarded = costs.filter(cost => cost[0] != "miss")
    if guarded.size > 0 and guarded.all(cost => cost[1] == "-") { safe.push(names[at]) }
  }

  if safe.is_empty() { return lines + [["No move is safe on guard."]] }
  lines + [["Safe on guard: {safe.join(", ")}"]]
}

// The mark at each distance. A tiny chart has a column for each pixel.
fn marks(left: TinyMove, right: TinyMove, delay: Int) -> Text {
  List
    .filled_by(out_of_reach + 1, d => match model(left, right, delay, d) {
      "left" => "L"
      "right" => "R"
      "trade" => "="
      else => "."
    })
    .join("")
}

fn delays_label(first: Int, last: Int) -> Text {
  if first == -longest_wait {
    return if last == longest_wait { "any" } else { "{last} or less" }
  }

  if last == longest_wait { return "{first} or more" }
  if first == last { "{first}" } else { "{first} to {last}" }
}

// Everything below a chart's title.
pub fn chart_lines(left: TinyMove, right: TinyMove) -> Lines {
  bars = List.filled_by(2 * longest_wait + 1, at => marks(left, right, at - longest_wait))
  width = bars.map(bar => bar.bytes.find_last_where(mark => mark != '.').map(at => at + 2) else 1)
  columns = (width.max() else panic("there are bars")).round_up(10)

  var chart: Lines = [["delay"] + List.filled_by(columns / 10, tick => "{tick * 10}")]
  var exact: Lines = [["delay", "left wins", "trade", "right wins", "miss"]]
  var first = -longest_wait
  for same in bars.chunks_by(bar => bar) {
    bar = same[0]
    label = delays_label(first, first + same.size - 1)
    chart.push([label, bar.first_bytes(columns)])
    exact.push([label] + "L=R.".bytes.map(mark => intervals(members(d => bar[d] == mark))))
    first += same.size
  }

  chart + [["L left wins", "R right wins", "= trade", ". miss"]] + exact
}
