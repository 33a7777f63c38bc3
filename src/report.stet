// Builds the result files, a song at a time.
import csv
import time { Date, DayNumber }
import ./claims { Song, share_text }
import ./input { Register }
import ./reconciliation { reconcile }
import ./regions { Region, first_day, last_day }
import ./sales { History }

pub data File { name: Text, text: Text }
pub data Report { files: List<File>, summary: Text }

pub fn build(take first: Register, take second: Register, history: History) -> Report {
  var agreed = sheet("song publisher share rights territories from to")
  var conflicts = sheet("conflict song reason held_share rights territories from to shares")
  var conflict_count = 0
  titles = sorted_once(first.keys() + second.keys())
  for title in titles {
    song = Song {
      first: history.follow(title, first.swap_remove(title) else []),
      second: history.follow(title, second.swap_remove(title) else []),
    }

    found = reconcile(song)
    for agreement in found.agreements {
      cells: List<Text> = [title, agreement.label.publisher, share_text(agreement.label.share)]
      agreed.write_row(cells + region_cells(agreement.region))
    }

    for conflict in found.conflicts {
      conflict_count += 1
      dispute = conflict.label
      cells: List<Text> = ["{conflict_count}", title, dispute.reason.text, share_text(dispute.held)]
      conflicts.write_row(cells + region_cells(conflict.region) + [dispute.describe()])
    }
  }

  Report {
    files: [
      File { name: "agreed.csv", text: agreed.take_text() },
      File { name: "conflicts.csv", text: conflicts.take_text() },
    ],
    summary: "{titles.size.with_noun("song", "songs")}, {conflict_count.with_noun("conflict", "conflicts")}",
  }
}

fn sorted_once(take names: List<Text>) -> List<Text> {
  names.sort()
  names.dedup()
  names
}

// Names come from other companies' files, so they mustn't run as formulas in a spreadsheet.
fn sheet(columns: Str) -> csv.Writer {
  var writer = csv.Writer.for_people(',', line_ending: :lf)
  writer.write_row(columns.words().map(column => Text(column)))
  writer
}

fn region_cells(region: Region) -> List<Text> {
  [
    region.rights.text(),
    region.territories.text(),
    date_cell(region.period.first, open_end: first_day),
    date_cell(region.period.last, open_end: last_day),
  ]
}

fn date_cell(day: DayNumber, open_end: DayNumber) -> Text {
  if day == open_end { "" } else { Date.from_day_number(day).text() }
}
