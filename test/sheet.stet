// Reads the spreadsheet by its columns' names, for both the scripts and the scenes in src/.
import csv

// `rows` leaves out the header.
pub data Sheet { header: List<Text>, rows: List<List<Text>> }

pub fn Sheet.new(download: Str) -> Sheet {
  lines = csv.rows(download.trim_prefix("\u{feff}"), ',')
  Sheet { header: lines[0], rows: lines[1..] }
}

pub fn Sheet.column(self, name: Str) -> List<Text> { @columns([name]) }

// These cells of each row, with a | between them.
pub fn Sheet.columns(self, names: [Str]) -> List<Text> {
  places = names.map(name => @header.find(name) else panic("the sheet has no such column"))
  @rows.map(row => places.map(place => row[place]).join("|"))
}
