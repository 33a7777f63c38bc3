// Finds everywhere that the registers agree about a song, and everywhere that they don't.
import ./claims { Share, Song, is_disputed, is_overclaimed, recorded_share, releasable_share }
import ./comparison { Comparison, compare }
import ./pieces { Labeled, Piece, count_at, label_count, total_count_at }
import ./regions { Spot, lies_in }

pub data Agreement { publisher: Text, share: Share }

// A publisher's share in each register.
pub data Stake { publisher: Text, first: Share, second: Share }

pub table Reason | text: Str {
  shares_differ  | "shares differ"
  overclaimed    | "over 100%"
}

// `stakes` has only the publishers whose money is held, in order of name. Leaving out the others
// lets a dispute stay in one piece while their shares change.
pub data Dispute { reason: Reason, held: Share, stakes: List<Stake> }

// No two conflicts overlap, and nor do two agreements with the same publisher.
pub data Reconciliation { agreements: List<Labeled<Agreement>>, conflicts: List<Labeled<Dispute>> }

pub spec fn is_agreed(song: Song, agreement: Agreement, spot: Spot) -> Bool {
  agreement.share > 0 and agreement.share.units == releasable_share(song, agreement.publisher, spot)
}

pub spec fn are_all_agreed(agreements: [Labeled<Agreement>], song: Song) -> Bool {
  every spot: Spot {
    every agreement: Agreement {
      label_count(agreements, agreement, spot) == Int(is_agreed(song, agreement, spot))
    }
  }
}

pub spec fn conflict_count(conflicts: [Labeled<Dispute>], spot: Spot) -> Int {
  pieces.sum_at(conflicts, spot, _ => 1)
}

// True if the reason is right, and the stakes are those of just the publishers whose money is held.
pub spec fn describes(dispute: Dispute, song: Song, spot: Spot) -> Bool {
  (dispute.reason is :overclaimed) == is_overclaimed(song, spot)
    and every stake in dispute.stakes {
      stake.first.units == recorded_share(song.first, stake.publisher, spot)
        and stake.second.units == recorded_share(song.second, stake.publisher, spot)
    }
    and every publisher: Text {
      dispute.stakes.any(stake => stake.publisher == publisher)
        == (max(
          recorded_share(song.first, publisher, spot),
          recorded_share(song.second, publisher, spot),
        ) > releasable_share(song, publisher, spot))
    }
}

pub spec fn are_described(conflicts: [Labeled<Dispute>], song: Song) -> Bool {
  every conflict in conflicts {
    every spot: Spot {
      if lies_in(spot, conflict.region) { describes(conflict.label, song, spot) }
    }
  }
}

pub fn reconcile(song: Song) -> Reconciliation {
  // Each share that can be released is in exactly one agreement, and nothing else is in any.
  claim are_all_agreed(result.agreements, song)

  // Every disagreement is in exactly one conflict, and nothing else is in any.
  claim every spot: Spot {
    conflict_count(result.conflicts, spot) == Int(is_disputed(song, spot))
  }

  claim are_described(result.conflicts, song)

  regions = song.first.map(entry => entry.region) + song.second.map(entry => entry.region)
  var found = Reconciliation { agreements: [], conflicts: [] }
  timelines = pieces.cut(regions)
  for done, timeline in timelines {
    invariant every spot: Spot {
      found.has_findings(song, spot, total_count_at(timelines[..done], spot))
    }

    invariant are_described(found.conflicts, song)

    for at, piece in timeline.pieces {
      invariant every spot: Spot {
        found.has_findings(
          song,
          spot,
          total_count_at(timelines[..done], spot) + count_at(timeline.pieces[..at], spot),
        )
      }

      prove every spot: Spot {
        if lies_in(spot, piece.region) { are_alike(song, spot, piece.sample) }
      } by {
        if lies_in(spot, piece.region) { claims.covered_alike(song.first, spot, piece.sample) }
      }

      found.add(song, piece)
    }
  }

  prove every spot: Spot { found.has_findings(song, spot, 1) } by {
    if not pieces.is_covered(spot, regions) {
      prove every entry in song.first { not lies_in(spot, entry.region) }
      prove every entry in song.second { not lies_in(spot, entry.region) }
    }
  }

  prove pieces.has_no_repeats(found.agreements)

  prove pieces.has_no_repeats(found.conflicts)
  spec before = found.conflicts
  agreements = pieces.join(found.agreements)
  conflicts = pieces.join(found.conflicts)
  prove every spot: Spot {
    conflict_count(conflicts, spot) == conflict_count(before, spot)
  } by {
    pieces.same_labels_same_sum(conflicts, before, spot, _ => 1)
  }

  prove every conflict in conflicts {
    every spot: Spot {
      if lies_in(spot, conflict.region) { label_count(before, conflict.label, spot) > 0 }
    }
  }

  prove are_described(conflicts, song)
  Reconciliation {
    agreements: agreements.sorted_by(each => (each.label.publisher[..], each.region)),
    conflicts: conflicts.sorted_by(each => each.region),
  }
}

spec fn are_alike(song: Song, one: Spot, other: Spot) -> Bool {
  claims.has_same_shares(song.first, one, other) and claims.has_same_shares(song.second, one, other)
}

// True if what there is to find at the spot has been found this many times.
spec fn Reconciliation.has_findings(self, song: Song, spot: Spot, times: Int) -> Bool {
  conflict_count(@conflicts, spot) == if is_disputed(song, spot) { times } else { 0 }
    and every agreement: Agreement {
      label_count(@agreements, agreement, spot)
        == if is_agreed(song, agreement, spot) { times } else { 0 }
    }
}

fn Reconciliation.add(edit self, song: Song, piece: Piece) {
  proved require every spot: Spot {
    if lies_in(spot, piece.region) { are_alike(song, spot, piece.sample) }
  }

  claim every spot: Spot {
    every agreement: Agreement {
      label_count(@agreements, agreement, spot)
        == label_count(old @agreements, agreement, spot)
          + Int(lies_in(spot, piece.region) and is_agreed(song, agreement, spot))
    }
  }

  claim every spot: Spot {
    conflict_count(@conflicts, spot)
      == conflict_count(old @conflicts, spot)
        + Int(lies_in(spot, piece.region) and is_disputed(song, spot))
  }

  claim if are_described(old @conflicts, song) { are_described(@conflicts, song) }

  shares = compare(song, piece.sample)
  split = shares.split()
  prove every spot: Spot {
    if lies_in(spot, piece.region) { shares.is_of(song, spot) }
  }

  for publisher, share in split.agreed {
    invariant every spot: Spot {
      every agreement: Agreement {
        label_count(@agreements, agreement, spot)
          == label_count(old @agreements, agreement, spot) + Int(
            lies_in(spot, piece.region)
              and split.agreed.get(agreement.publisher) == agreement.share
              and not _rest.has(agreement.publisher)
          )
      }
    }

    @agreements.push(Labeled { label: Agreement { publisher, share }, region: piece.region })
  }

  if split.contested > 0 {
    @conflicts.push(Labeled { label: dispute(shares, split.contested), region: piece.region })
  }
}

fn dispute(shares: Comparison, held: Share) -> Dispute {
  claim (result.reason is :overclaimed) == shares.is_overclaimed()
  claim every stake in result.stakes {
    stake.first == shares.first.share(stake.publisher)
      and stake.second == shares.second.share(stake.publisher)
  }

  claim every publisher: Text {
    result.stakes.any(stake => stake.publisher == publisher)
      == if shares.is_overclaimed() {
        shares.first.share(publisher) > 0 or shares.second.share(publisher) > 0
      } else {
        shares.first.share(publisher) != shares.second.share(publisher)
      }
  }

  var publishers = shares.first.shares.keys() + shares.second.shares.keys()
  publishers.sort()
  publishers.dedup()
  stakes = publishers.map(publisher => Stake {
    publisher,
    first: shares.first.share(publisher),
    second: shares.second.share(publisher),
  })

  prove every publisher: Text {
    publishers.has(publisher)
      == (shares.first.shares.has(publisher) or shares.second.shares.has(publisher))
  }

  prove every publisher: Text {
    if publishers.has(publisher) { stakes.any(stake => stake.publisher == publisher) }
  }

  if shares.is_overclaimed() {
    Dispute {
      reason: :overclaimed,
      held,
      stakes: stakes.filter(stake => stake.first > 0 or stake.second > 0),
    }
  } else {
    Dispute {
      reason: :shares_differ,
      held,
      stakes: stakes.filter(stake => stake.first != stake.second),
    }
  }
}

// Gives each share as the first register's against the second's, as in "Ash 50% vs 30%".
pub fn Dispute.describe(self) -> Text {
  var parts = @stakes.map(stake => "{stake.publisher} {versus(stake.first, stake.second)}")
  if @reason is :overclaimed {
    parts.push(
      "in all {versus(@stakes.sum(stake => stake.first), @stakes.sum(stake => stake.second))}"
    )
  }

  parts.join(" | ")
}

fn versus(first: Share, second: Share) -> Text {
  "{claims.share_text(first)}% vs {claims.share_text(second)}%"
}
