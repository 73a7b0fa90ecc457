// Keeps the best few of the books that suit a child.
import ./share { Share }

pub data Match { book: Size, unfamiliar_uses: u32, running_words: u32 }

pub type Shortlist { pub readonly max_share: Share, pub readonly limit: Size, kept: Heap<Match> }

pub fn Shortlist.new(max_share: Share, limit: Size) -> Shortlist {
  Shortlist { max_share, limit, kept: Heap() }
}

// Keeps the book if it has something to teach, isn't too hard, and is among the best so far.
pub inline fn Shortlist.offer(edit self, found: Match) {
  if found.unfamiliar_uses == 0 { return }
  if not @max_share.allows(found.unfamiliar_uses, found.running_words) { return }
  if @kept.size < @limit {
    @kept.push(found, is_worse)
  } else if @kept.peek() is some(worst) and is_better(found, worst) {
    @kept.replace_first(found, is_worse)
  }
}

// The match that another has to beat, once there's no more room.
pub inline fn Shortlist.rival(self) -> Match? {
  if @kept.size < @limit { none } else { try @kept.peek() }
}

pub fn Shortlist.unordered(self) -> [Match] { @kept.unordered() }

pub fn Shortlist.best_first(take self) -> List<Match> {
  var matches = @kept.into_list()
  matches.sort_with(is_better)
  matches
}

// The larger share is the closer one to what was asked for. The earlier book wins a tie.
inline fn is_better(a: Match, b: Match) -> Bool {
  a_share = u64(a.unfamiliar_uses) * u64(b.running_words)
  b_share = u64(b.unfamiliar_uses) * u64(a.running_words)
  a_share > b_share or (a_share == b_share and a.book < b.book)
}

inline fn is_worse(a: Match, b: Match) -> Bool { is_better(b, a) }
