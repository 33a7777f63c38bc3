// Finds everywhere that the registers agree about a song, and everywhere that they don't.
import ./claims { Share, Song }
import ./comparison { Comparison, compare }
import ./pieces { Labeled }

pub data Agreement { publisher: Text, share: Share }

// A publisher's share in each register.
pub data Stake { publisher: Text, first: Share, second: Share }

pub table Reason | text: Str {
  shares_differ  | "shares differ"
  overclaimed    | "over 100%"
}

// `stakes` has only the publishers whose money is held, in order of name. Leaving out the others
// lets a dispute stay in one piece while their shares change.
pub data Dispute { reason: Reason, held: Share, stakes: List<Stake> }

// No two conflicts overlap, and nor do two agreements with the same publisher.
pub data Reconciliation { agreements: List<Labeled<Agreement>>, conflicts: List<Labeled<Dispute>> }

pub fn reconcile(song: Song) -> Reconciliation {
  regions = song.first.map(entry => entry.region) + song.second.map(entry => entry.region)
  var agreements = List<Labeled<Agreement>>(), conflicts = List<Labeled<Dispute>>()
  for timeline in pieces.cut(regions) {
    for piece in timeline.pieces {
      shares = compare(song, piece.sample)
      split = shares.split()
      for publisher, share in split.agreed {
        agreements.push(Labeled { label: Agreement { publisher, share }, region: piece.region })
      }

      if split.contested > 0 {
        conflicts.push(Labeled { label: dispute(shares, split.contested), region: piece.region })
      }
    }
  }

  Reconciliation {
    agreements: pieces.join(agreements).sorted_by(each => (each.label.publisher[..], each.region)),
    conflicts: pieces.join(conflicts).sorted_by(each => each.region),
  }
}

fn dispute(shares: Comparison, held: Share) -> Dispute {
  var publishers = shares.first.shares.keys() + shares.second.shares.keys()
  publishers.sort()
  publishers.dedup()
  stakes = publishers.map(publisher => Stake {
    publisher,
    first: shares.first.share(publisher),
    second: shares.second.share(publisher),
  })

  if shares.is_overclaimed() {
    Dispute {
      reason: :overclaimed,
      held,
      stakes: stakes.filter(stake => stake.first > 0 or stake.second > 0),
    }
  } else {
    Dispute {
      reason: :shares_differ,
      held,
      stakes: stakes.filter(stake => stake.first != stake.second),
    }
  }
}

// Gives each share as the first register's against the second's, as in "Ash 50% vs 30%".
pub fn Dispute.describe(self) -> Text {
  var parts = @stakes.map(stake => "{stake.publisher} {versus(stake.first, stake.second)}")
  if @reason is :overclaimed {
    parts.push(
      "in all {versus(@stakes.sum(stake => stake.first), @stakes.sum(stake => stake.second))}"
    )
  }

  parts.join(" | ")
}

fn versus(first: Share, second: Share) -> Text {
  "{claims.share_text(first)}% vs {claims.share_text(second)}%"
}
