// What the songs have earned.
import ./claims { Name }
import ./money { Amount, Money }
import ./regions { Spot }

// One line of an earnings file.
pub data Earning { spot: Spot, amount: Amount }

// The lines of all of a run's earnings files.
pub data Earnings { by_song: Map<Name, List<Earning>> = Map(), total: Money = 0 }

pub spec fn Earnings.cents_of(self, song: Str) -> Int {
  (@by_song.get(song) else []).sum(line => line.amount.units)
}

pub fn Earnings.of_song(self, song: Str) -> Money {
  (@by_song.get(song) else []).sum(line => line.amount)
}
