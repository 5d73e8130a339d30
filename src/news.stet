// What other rooms have told this one of their candidates with needs. A crash forgets it.
import ./ledger { Ledger }
import ./protocol { Seeker }
import ./seating { Candidate }
import ./sheet { Millis }

// How long a letter shows that someone is still without a desk. Nothing cuts that short, since a
// letter that leaves them out may be an old one, and they may decline an offer and then lose the
// other desk.
const memory_time = 20_000

pub data Mention { candidate: Candidate, heard_at: Millis }

// The latest mention of each candidate in each kind of letter, by their id.
pub type News {
  pub readonly seeking_any_desk: Map<Int, Mention> = Map(),
  pub readonly waiting_for_own_desk: Map<Int, Mention> = Map(),
}

pub fn News.new() -> News { News {} }

pub fn News.hear_seeking(edit self, now: Millis, queue: [Seeker]) {
  claim has_heard(@seeking_any_desk, old @seeking_any_desk, now, candidates_in(queue))

  for seeker in queue { note(now, seeker.candidate, edit @seeking_any_desk) }
}

pub fn News.hear_waiting(edit self, now: Millis, candidates: [Candidate]) {
  claim has_heard(@waiting_for_own_desk, old @waiting_for_own_desk, now, candidates)

  for candidate in candidates { note(now, candidate, edit @waiting_for_own_desk) }
}

fn note(now: Millis, candidate: Candidate, edit mentions: Map<Int, Mention>) {
  if candidate.needs.is_empty() { return }
  mentions[candidate.id] = Mention { candidate, heard_at: now }
}

// Whether the room still takes this candidate to be in another, with no desk.
pub fn Mention.stands(self, now: Millis, id: Int, ledger: Ledger) -> Bool {
  now - @heard_at < memory_time and not ledger.holds(id)
}

pub spec fn candidates_in(queue: [Seeker]) -> [Candidate] { queue.map(seeker => seeker.candidate) }

// Everyone with needs who was named is on record as heard now, and no other record has changed.
pub spec fn has_heard(
  after: Map<Int, Mention>,
  before: Map<Int, Mention>,
  now: Millis,
  named: [Candidate],
) -> Bool {
  (every candidate in named {
    if candidate.needs.size > 0 { after.get(candidate.id)?.heard_at == now }
  })
    and (every id, _ in before { after.has(id) })
    and every id, mention in after {
      before.get(id) == mention
        or (mention.heard_at == now
          and mention.candidate.id == id
          and any candidate in named { candidate == mention.candidate })
    }
}
