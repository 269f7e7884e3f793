// Finds what the nodes have done between two rows of the timeline.
import ./events { Event, Move }
import ./loans { Loan }
import ./reader { Range }
import ./region { Region }
import ./shelter { Share }

pub type Snapshot {
  accepted: List<Size>,
  shares: List<List<Share>>,
  ranges: List<Range>,
  loans: List<List<Loan>>,
}

pub fn Snapshot.new(region: Region) -> Snapshot {
  Snapshot {
    accepted: region.shelters.map(shelter => shelter.accepted),
    shares: region.shelters.map(shelter => shelter.shares),
    ranges: region.readers.map(reader => reader.range()),
    loans: region.readers.map(reader => reader.loans.open),
  }
}

pub fn Snapshot.news_since(self, before: Snapshot) -> List<Event> {
  var news = List<Event>()
  for shelter, shares in @shares {
    for reader, share in shares {
      was = before.shares[shelter][reader]
      released = share.released - was.released
      gained = share.terms.granted - was.terms.granted
      if released > 0 { news.push(:gives_up(shelter, released, reader)) }
      if gained > 0 { news.push(:gains(shelter, gained, reader)) }
    }

    accepted = @accepted[shelter] - before.accepted[shelter]
    if accepted > 0 { news.push(:accepts(shelter, accepted)) }
  }

  for reader, range in @ranges {
    if range != before.ranges[reader] { news.push(:updates(reader)) }
  }

  for reader, loans in @loans { news.append(loan_news(before.loans[reader], loans, reader)) }
  news
}

// Between two rows, a reader first ends some loans, oldest first, and then begins others. It never
// begins one like a loan that it has just ended, so the two lists tell all that happened.
fn loan_news(before: [Loan], after: [Loan], reader: Size) -> List<Event> {
  var news = List<Event>(), kept = 0
  for loan in before {
    if after.get(kept) == loan {
      kept += 1
    } else {
      news.push(:returns(reader, Move { beds: loan.beds, from: loan.borrower, to: loan.lender }))
    }
  }

  for loan in after[kept..] {
    news.push(:lends(reader, Move { beds: loan.beds, from: loan.lender, to: loan.borrower }))
  }

  news
}
