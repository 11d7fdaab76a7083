// A stretch of a recovery, in which any sample's value and doubt can be looked up by its position.
import ./drive { Sample }
import ./ledger { Doubt, Span }

pub type Record {
  pub readonly start: Size,
  pub readonly sound: List<Sample>,
  pub readonly doubts: List<Doubt?>,  // A verified sample has none.
}
  claim @doubts.size == @sound.size

// The sound begins at `start`, and is verified apart from the spans, which may reach outside it.
pub fn Record.new(start: Size, take sound: List<Sample>, spans: [Span] = []) -> Record {
  var doubts = List.filled<Doubt?>(sound.size, none)
  for span in spans {
    for at in max(span.start - start, 0)..min(span.end - start, sound.size) {
      doubts[at] = span.doubt
    }
  }

  Record { start, sound, doubts }
}

pub fn Record.end(self) -> Int { @start + @sound.size }

pub fn Record.doubt_at(self, position: Int) -> Doubt? { @doubts[position - @start] }

pub fn Record.between(self, from: Int, end: Int) -> [Sample] { @sound[from - @start..end - @start] }
