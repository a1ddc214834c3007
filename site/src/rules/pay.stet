// The minutes that therapists are paid for.
import json { Json }
import ./therapists { Person, Session, Source }
import ./treatments { Minute, Slot }

// A treatment that's over.
pub data Work is Json { person: Person, slot: Slot, source: Source, paid_minutes: u8 }

// In full is the minutes that were sold, even if the treatment ran a little under or over.
pub type Pay = minutes_worked | in_full

pub fn work_of(person: Person, session: Session, now: Minute, pay: Pay) -> Work {
  claim result.person == person and result.slot == session.slot
  claim result.paid_minutes <= session.slot.order.minutes
  claim result.paid_minutes >= min(now - session.slot.start, session.slot.order.minutes)
  claim if pay == :in_full { result.paid_minutes == session.slot.order.minutes }
  claim if pay == :minutes_worked { result.paid_minutes <= max(now - session.slot.start, 0) }

  sold = session.slot.order.minutes
  paid = match pay {
    :minutes_worked => (now - session.slot.start).clamp(0, sold)
    :in_full => sold
  }

  Work { person, slot: session.slot, source: session.source, paid_minutes: u8(paid) }
}

// One therapist's day, with how many clients came to them in each way.
pub data Total { person: Person, paid_minutes: Int, in_turn: Int, by_name: Int, booked: Int }

// Work belongs to the day on which it began.
pub fn work_between(work: [Work], from: Int, to: Int) -> List<Work> {
  claim every done in result { work.has(done) and from <= done.slot.start < to }
  claim every done in work {
    if from <= done.slot.start < to {
      result.count(it => it == done) == work.count(it => it == done)
    }
  }

  work.filter(it => from <= it.slot.start < to)
}

// Has a total for everyone on the team, and then for anyone else who did some of this work.
pub fn totals(team: [Person], work: [Work]) -> List<Total> {
  claim every total in result {
    total.paid_minutes
      == work.filter(it => it.person.id == total.person.id).sum(it => Int(it.paid_minutes))
  }

  // Nobody's work goes missing, even if they've since left.
  claim every done in work {
    any total in result { total.person.id == done.person.id }
  }

  // Everyone on the team has a total, and nobody has two.
  claim every member in team {
    any total in result { total.person.id == member.id }
  }

  claim every i, a in result {
    every j, b in result { i == j or a.person.id != b.person.id }
  }

  // So the sum for the whole team counts each paid minute once.
  claim result.sum(it => it.paid_minutes) == work.sum(it => Int(it.paid_minutes))

  // Each client is counted in one of the three ways.
  claim every total in result {
    own = work.filter(it => it.person.id == total.person.id)
    total.in_turn == own.count(it => it.source == :in_turn)
      and total.by_name == own.count(it => it.source == :by_name)
      and total.booked == own.count(it => it.source == :booked)
  }

  people = each_once(team.list() + work.map(it => it.person))
  prove every done in work { has_id(people, done.person.id) }
  prove every member in team { has_id(people, member.id) }
  proof shares_add_up(people, work)
  all = people.map(person => total_for(person, work))
  prove every i, person in people { all[i].person == person }
  prove all.map(it => it.paid_minutes) == people.map(person => paid_to(person, work))
  all
}

// Keeps the first mention of each person.
fn each_once(mentions: [Person]) -> List<Person> {
  claim are_distinct(result)
  claim every person in mentions { has_id(result, person.id) }

  var people = List<Person>()
  for person in mentions {
    if not people.any(it => it.id == person.id) { people.push(person) }
  }

  people
}

spec fn has_id(people: [Person], id: Int) -> Bool {
  any person in people { person.id == id }
}

spec fn are_distinct(people: [Person]) -> Bool {
  every i, a in people {
    every j, b in people { i == j or a.id != b.id }
  }
}

spec fn paid_to(person: Person, work: [Work]) -> Int {
  work.filter(it => it.person.id == person.id).sum(it => Int(it.paid_minutes))
}

proof fn shares_add_up(people: [Person], work: [Work]) {
  require are_distinct(people)
  require every done in work { has_id(people, done.person.id) }
  claim people.sum(person => paid_to(person, work)) == work.sum(it => Int(it.paid_minutes))

  if work.last() is some(last) {
    shares_add_up(people, work[..work.size - 1])
    adds_to_one_share(people, work[..work.size - 1], last)
  }
}

proof fn adds_to_one_share(people: [Person], work: [Work], done: Work) {
  require are_distinct(people)
  claim people.sum(person => paid_to(person, work + [done]))
    == people.sum(person => paid_to(person, work))
      + if has_id(people, done.person.id) { Int(done.paid_minutes) } else { 0 }

  if people.size > 0 { adds_to_one_share(people[..people.size - 1], work, done) }
}

fn total_for(person: Person, work: [Work]) -> Total {
  own = work.filter(it => it.person.id == person.id)
  Total {
    person,
    paid_minutes: own.sum(it => Int(it.paid_minutes)),
    in_turn: own.count(it => it.source == :in_turn),
    by_name: own.count(it => it.source == :by_name),
    booked: own.count(it => it.source == :booked),
  }
}
