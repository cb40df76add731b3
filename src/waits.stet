// Works out how long a cow has waited to be milked.
import ./visits { History }

// `length` is the time since her last complete milking, or none if she has never had one.
pub data Wait { length: Duration?, attempts: Int }

// Whether the wait runs from her last complete milking, and counts just the attempts since then.
pub spec fn is_wait_of(wait: Wait, history: History, at: Moment) -> Bool {
  length = wait.length
    else return history.visits.all(visit => visit.outcome == :interrupted)
      and wait.attempts == history.visits.size

  any last in history.visits {
    last.outcome == :complete
      and length == at - last.ended_at
      and (every visit in history.visits {
        visit.ended_at <= last.ended_at or visit.outcome == :interrupted
      })
      and wait.attempts == history.visits.count(visit => visit.ended_at > last.ended_at)
  }
}

pub fn Wait.of(history: History, at: Moment) -> Wait {
  claim is_wait_of(result, history, at)

  last = history.visits.find_last_where(visit => visit.outcome == :complete)
    else return Wait { length: none, attempts: history.visits.size }
  Wait { length: at - history.visits[last].ended_at, attempts: history.visits.size - 1 - last }
}
