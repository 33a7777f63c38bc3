// The rows of the result files. A row's song is kept beside it, in its sheet.
import time { Date, DayNumber }
import ./claims { Share, share_text }
import ./money { Amount }
import ./reconciliation { Dispute, Reason }
import ./regions { Region, first_day, last_day }
import ./sheets { Row }

pub data AgreedRow { publisher: Text, share: Share, region: Region }

pub const agreed_columns = "song publisher share rights territories from to"

pub AgreedRow is Row {
  fn cells(self, title: Str) -> List<Text> {
    cells: List<Text> = [title, @publisher, share_text(@share)]
    cells + region_cells(@region)
  }
}

pub data ConflictRow { number: Int, dispute: Dispute, region: Region }

pub const conflict_columns = "conflict song reason held_share rights territories from to shares"

pub ConflictRow is Row {
  fn cells(self, title: Str) -> List<Text> {
    cells: List<Text> = ["{@number}", title, @dispute.reason.text, share_text(@dispute.held)]
    cells + region_cells(@region) + [@dispute.describe()]
  }
}

pub data PayableRow { publisher: Text, amount: Amount }

pub const payable_columns = "song publisher amount"

pub PayableRow is Row {
  fn cells(self, title: Str) -> List<Text> { [title, @publisher, @amount.text()] }
}

// A row of payable.csv or of a paid file, with its song.
pub type SongAmount = (Text, PayableRow)

pub type HeldFor = conflict(number: Int, reason: Reason) | unclaimed | rounding

pub data HeldRow { cause: HeldFor, amount: Amount }

pub const held_columns = "song reason conflict amount"

pub HeldRow is Row {
  fn cells(self, title: Str) -> List<Text> {
    match @cause {
      :conflict(number, reason) => [title, reason.text, "{number}", @amount.text()]
      :unclaimed => [title, "unclaimed", "", @amount.text()]
      :rounding => [title, "rounding", "", @amount.text()]
    }
  }
}

pub data Balance { payable: Amount = 0, paid: Amount = 0 }

pub fn Balance.shortfall(self) -> Amount {
  claim result.units == if @paid >= @payable { 0 } else { @payable.units - @paid.units }

  max(@payable - @paid, 0)
}

pub fn Balance.excess(self) -> Amount {
  claim @paid.units + @shortfall().units - result.units == @payable.units

  max(@paid - @payable, 0)
}

pub fn Balance.is_overpaid(self) -> Bool { @paid > @payable }

pub const payment_columns = "publisher payable paid due overpaid"

// payments.csv has no songs, so it's the publisher that's kept beside each row.
pub Balance is Row {
  fn cells(self, publisher: Str) -> List<Text> {
    [publisher, @payable.text(), @paid.text(), @shortfall().text(), @excess().text()]
  }
}

pub data AdjustmentRow { publisher: Text, balance: Balance }

pub const adjustment_columns = "song publisher payable paid credit debit"

pub AdjustmentRow is Row {
  fn cells(self, title: Str) -> List<Text> { [Text(title)] + @balance.cells(@publisher) }
}

fn region_cells(region: Region) -> List<Text> {
  [
    region.rights.text(),
    region.territories.text(),
    date_cell(region.period.first, open_end: first_day),
    date_cell(region.period.last, open_end: last_day),
  ]
}

fn date_cell(day: DayNumber, open_end: DayNumber) -> Text {
  if day == open_end { "" } else { Date.from_day_number(day).text() }
}
