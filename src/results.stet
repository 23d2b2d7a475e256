// The results of the nights that ended lately, for cooks who were cut off and missed theirs.
import shared_state { Queue, Table, Visitor }
import ./command { Name }

const kept_for = 10m

// `tickets` are those that were good when the night ended, and `text` is its last news.
pub data Result { market: Name, tickets: List<Text>, text: Text, ended: MonotonicTime }

fn Result.has_expired(self, now: MonotonicTime) -> Bool { @ended + kept_for <= now }

pub type Results {
  max_kept: Size = 100_000,
  oldest_first: Queue<Frozen<Result>> = Queue(),
  by_ticket: Table<Text, Frozen<Result>> = Table(),
}

pub fn Results.new() -> Results { Results {} }

pub fn Results.visit_tables(edit self, edit visitor: Visitor) {
  @oldest_first.visit(edit visitor)
  @by_ticket.visit(edit visitor)
}

pub fn Results.keep(edit self, take result: Result) {
  kept = Frozen.of(result)
  for ticket in kept.tickets { @by_ticket.put(ticket, kept) }
  @oldest_first.push_back(kept)
  if @oldest_first.size() > @max_kept { @forget_oldest() }
}

pub fn Results.find(self, market: Name, ticket: Str, now: MonotonicTime) -> Text? {
  kept = try @by_ticket.get(ticket)
  if kept.market == market and not kept.has_expired(now) { kept.text } else { none }
}

pub fn Results.forget_expired(edit self, now: MonotonicTime) {
  while @oldest_first.first() is some(oldest) and oldest.has_expired(now) { @forget_oldest() }
}

fn Results.forget_oldest(edit self) {
  oldest = @oldest_first.pop_front() else panic("a result is being kept")
  for ticket in oldest.tickets { @by_ticket.remove(ticket) }
}
