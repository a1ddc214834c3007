// The minutes that therapists are paid for.
import json { Json }
import ./therapists { Person, Session, Source }
import ./treatments { Minute, Slot }

// A treatment that's over.
pub data Work is Json { person: Person, slot: Slot, source: Source, paid_minutes: u8 }

// A finished treatment pays the minutes that were sold, even if it ran a little under or over. One
// that the client cut short pays the minutes that were worked.
pub fn work_of(person: Person, session: Session, now: Minute, is_cut_short: Bool) -> Work {
  claim result.person == person and result.slot == session.slot
  claim result.paid_minutes <= session.slot.order.minutes
  claim result.paid_minutes >= min(now - session.slot.start, session.slot.order.minutes)
  claim is_cut_short or result.paid_minutes == session.slot.order.minutes
  claim if is_cut_short { result.paid_minutes <= max(now - session.slot.start, 0) }

  sold = session.slot.order.minutes
  paid = if is_cut_short { (now - session.slot.start).clamp(0, sold) } else { sold }
  Work { person, slot: session.slot, source: session.source, paid_minutes: u8(paid) }
}
