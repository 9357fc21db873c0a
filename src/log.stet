// The log's lines and their versions (R9, R10).
import ./book { Row }

pub type GameLog { versions: Map<Text, Int> = Map(), pub readonly unwritten: Text = "" }

pub fn GameLog.new() -> GameLog { GameLog {} }

fn GameLog.next_version(edit self, id: Str) -> Int {
  edit version = @versions.get_or_insert(id, 0)
  version += 1
  version
}

pub fn GameLog.add_void(edit self, id: Str) {
  version = @next_version(id)
  @unwritten.add("VOID {id} {version}\n")
}

pub fn GameLog.add_row(edit self, id: Str, row: Row) {
  version = @next_version(id)
  word = if version == 1 { "SHOT" } else { "REVISE" }
  @unwritten.add("{word} {id} {version} {row_text(row)}\n")
}

fn row_text(row: Row) -> Text {
  shot = row.shot
  lineups = "{row.lineups.home.join(",")} {row.lineups.away.join(",")}"
  mark = if row.lineups.has(shot.team, shot.player) { "" } else { " off" }
  "{row.time} {shot.team.letter} {shot.player} {shot.points} {row.score} {lineups}{mark}"
}

// Returns the lines that were added since the last call.
pub fn GameLog.take_lines(edit self) -> Text { replace(edit @unwritten, "") }
