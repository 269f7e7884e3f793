// Says in words what the nodes have done between two rows of the timeline.
import ./loans { Loan }
import ./reader { Range }
import ./region { Region }
import ./scenario { Setup }
import ./shelter { Share }

pub type Snapshot {
  accepted: List<Size>,
  shares: List<List<Share>>,
  ranges: List<Range>,
  loans: List<List<Loan>>,
}

pub fn Snapshot.new(region: Region) -> Snapshot {
  Snapshot {
    accepted: region.shelters.map(shelter => shelter.accepted),
    shares: region.shelters.map(shelter => shelter.shares),
    ranges: region.readers.map(reader => reader.range()),
    loans: region.readers.map(reader => reader.loans.open),
  }
}

pub fn Snapshot.news_since(self, before: Snapshot, setup: Setup) -> List<Text> {
  var news = List<Text>()
  for s, shelter in setup.shelters {
    for r, reader in setup.readers {
      released = @shares[s][r].released - before.shares[s][r].released
      gained = @shares[s][r].terms.granted - before.shares[s][r].terms.granted
      if released > 0 {
        news.push("{shelter.name} gives up {released} to {reader.name}")
      }

      if gained > 0 {
        news.push("{shelter.name} gains {gained} from {reader.name}")
      }
    }

    accepted = @accepted[s] - before.accepted[s]
    if accepted > 0 { news.push("{shelter.name} accepts {accepted}") }
  }

  for r, reader in setup.readers {
    if @ranges[r] != before.ranges[r] { news.push("{reader.name} updates") }
  }

  for r, reader in setup.readers {
    news.append(loan_news(before.loans[r], @loans[r], reader.name, setup))
  }

  news
}

// Between two rows, a reader first ends some loans, oldest first, and then begins others. It never
// begins one like a loan that it has just ended, so the two lists tell all that happened.
fn loan_news(before: [Loan], after: [Loan], reader: Str, setup: Setup) -> List<Text> {
  var news = List<Text>(), kept = 0
  for loan in before {
    if after.get(kept) == loan {
      kept += 1
    } else {
      news.push("{reader} returns {setup.describe_move(loan.beds, loan.borrower, loan.lender)}")
    }
  }

  for loan in after[kept..] {
    news.push("{reader} lends {setup.describe_move(loan.beds, loan.lender, loan.borrower)}")
  }

  news
}
