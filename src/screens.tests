// Reads a screen of 80 by 24 as a player would. It takes no position from the code that draws it.
import extra/tui { Frame, Run }
import ./grid { Direction }

// The row on which each part of the board begins. Each ends where the next one begins.
const heading_row = 0
const map_row = 1
const caption_row = 14
const table_row = 15
const news_row = 21
const bottom_row = 23

// The blank cells to the left of the board.
const margin = 1

// Each of the map's nine junctions in a row has five cells, and the lane to its east has four.
const junctions_in_row = 9
const junction_width = 5
const lane_width = 4
const junction_height = 3

// The table's columns.
const distance_column = 19
const distance_width = 6
const turns_column = 42
const turn_width = 9

// Two screens are equal if their text is. Its parts are returned without their outer spaces.
pub data Screen { text: Text }

pub fn Screen.heading(self) -> Text { trimmed_lines(@text)[heading_row] }

pub fn Screen.map(self) -> List<Text> { trimmed_lines(@text)[map_row..caption_row] }

pub fn Screen.caption(self) -> Text { trimmed_lines(@text)[caption_row] }

// The headings, and then a row for each villager.
pub fn Screen.table(self) -> List<Text> { trimmed_lines(@text)[table_row..news_row] }

pub fn Screen.villager_row(self, slot: Size) -> Text { @table()[1 + slot] }

// The first line of the news.
pub fn Screen.news(self) -> Text { trimmed_lines(@text)[news_row] }

pub fn Screen.bottom_line(self) -> Text { trimmed_lines(@text)[bottom_row] }

pub fn Screen.above_news(self) -> List<Text> { @board_lines()[..news_row] }

pub fn Screen.above_bottom_line(self) -> List<Text> { trimmed_lines(@text)[..bottom_row] }

// What the map shows in the lane between two neighboring junctions.
pub fn Screen.lane(self, a: Int, b: Int) -> Text { lane_cells(@board_lines()[map_row..], a, b) }

// What the map shows in the lane south of a junction. Rows and columns count from 1.
pub fn Screen.lane_south(self, row: Int, column: Int) -> Text {
  at = (row - 1) * junctions_in_row + column - 1
  @lane(at, at + junctions_in_row)
}

pub fn Screen.distance(self, slot: Size) -> Text {
  cells(@board_lines()[table_row + 1 + slot], distance_column, distance_width).trim()
}

pub fn Screen.forecast(self, slot: Size, direction: Direction) -> Text {
  forecast_cell(@board_lines()[table_row + 1 + slot], direction)
}

// The same screen, with nothing in the table's columns for turns.
pub fn Screen.without_turns(self) -> Screen {
  var lines = @text.lines().map(line => copy line)
  for row in table_row..news_row { lines[row] = cells(lines[row], 0, margin + turns_column) }
  Screen { text: lines.join("\n") }
}

fn Screen.board_lines(self) -> List<Text> {
  @text.lines().map(line => copy line.pad_end(margin)[margin..])
}

pub fn map_runs(screen: Frame) -> List<Run> {
  screen.runs()[map_row..caption_row].flat_map(row => row)
}

pub fn villager_runs(screen: Frame, slot: Size) -> List<Run> { screen.runs()[table_row + 1 + slot] }

// The four cells in which a map shows the lane between two neighboring junctions.
pub fn lane_cells(map: [Text], a: Int, b: Int) -> Text {
  first = min(a, b)
  column = first % junctions_in_row * (junction_width + lane_width)
  row = first / junctions_in_row * junction_height
  if (a - b).abs() == 1 {
    cells(map[row], column + junction_width, lane_width)
  } else {
    cells(map[row + 1], column + 1, lane_width)
  }
}

// What a row of the table says of a turn.
pub fn forecast_cell(row: Str, direction: Direction) -> Text {
  cells(row, turns_column + turn_width * Int(direction), turn_width).trim()
}

fn cells(line: Str, column: Int, width: Int) -> Text {
  end = column + width
  line.pad_end(end).char_list()[column..end].map(cell => "{cell}").join("")
}

pub fn trimmed_lines(text: Str) -> List<Text> { text.lines().map(line => copy line.trim()) }
