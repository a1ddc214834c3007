// The minutes that therapists are paid for.
import json { Json }
import ./therapists { Person, Session, Source }
import ./treatments { Minute, Slot }

// A treatment that's over.
pub data Work is Json { person: Person, slot: Slot, source: Source, paid_minutes: u8 }

// A finished treatment pays the minutes that were sold, even if it ran a little under or over. One
// that the client cut short pays the minutes that were worked.
pub fn work_of(person: Person, session: Session, now: Minute, is_cut_short: Bool) -> Work {
  claim result.person == person and result.slot == session.slot
  claim result.paid_minutes <= session.slot.order.minutes
  claim result.paid_minutes >= min(now - session.slot.start, session.slot.order.minutes)
  claim is_cut_short or result.paid_minutes == session.slot.order.minutes
  claim if is_cut_short { result.paid_minutes <= max(now - session.slot.start, 0) }

  sold = session.slot.order.minutes
  paid = if is_cut_short { (now - session.slot.start).clamp(0, sold) } else { sold }
  Work { person, slot: session.slot, source: session.source, paid_minutes: u8(paid) }
}

// One therapist's day, with how many clients came to them in each way.
pub data Total { person: Person, paid_minutes: Int, in_turn: Int, by_name: Int, booked: Int }

// Work belongs to the day on which it began.
pub fn work_between(work: [Work], from: Int, to: Int) -> List<Work> {
  work.filter(it => from <= it.slot.start < to)
}

// Has a total for everyone on the team, and then for anyone else who did some of this work.
pub fn totals(team: [Person], work: [Work]) -> List<Total> {
  claim every total in result {
    total.paid_minutes
      == work.filter(it => it.person.id == total.person.id).sum(it => Int(it.paid_minutes))
  }

  // Nobody's work goes missing, even if they've since left.
  claim every done in work {
    any total in result { total.person.id == done.person.id }
  }

  var people = team.list()
  for at, done in work {
    invariant every seen in work[..at] {
      any person in people { person.id == seen.person.id }
    }

    if not people.any(person => person.id == done.person.id) { people.push(done.person) }
  }

  people.map(person => total_for(person, work))
}

fn total_for(person: Person, work: [Work]) -> Total {
  own = work.filter(it => it.person.id == person.id)
  Total {
    person,
    paid_minutes: own.sum(it => Int(it.paid_minutes)),
    in_turn: own.count(it => it.source == :in_turn),
    by_name: own.count(it => it.source == :by_name),
    booked: own.count(it => it.source == :booked),
  }
}
