// The whole board: the line of therapists, the queue of clients and the work that's been done.
import json { Json }
import unicode
import ./events { Event }
import ./keeping { Keeping, keeping_on }
import ./parties {
  Arrival, Arrivals, Share, can_start_in, can_take_together, is_alone, parties_stay_apart, party_of,
  skips_in_party, way_for,
}
import ./pay { Pay, Work, work_of }
import ./promises {
  are_the_party, begins_in_full, came_with_time, can_be_had, changes_by_its_turn,
  changes_line_by_hand, could_share_out, could_start, drops_only_lapsed, ends_only_rests,
  ends_treatment, goes_to_first_who_can, goes_where_sent, has_same_bookings, has_same_order,
  has_same_skills, is_fair_share, is_fair_start, is_in_time, is_lengthened, is_name_free,
  is_stranded, keeps_bookings, keeps_details, keeps_order_by_hand, keeps_queue, keeps_rest,
  leaves_queue, may_add_minutes, may_be_sent, may_begin_booking, may_book, may_end, may_give_only,
  may_leave, moves_only_the_taker, moves_only_the_takers, notes_forgotten_work, only_starts_clients,
  records_work, serves_every_party, starts_together, tells_of_change, tells_of_move, uses_turn,
}
import ./refusals { Refusal }
import ./therapists { Booking, Person, Session, Therapist }
import ./treatments { Minute, Order, Rest, Slot, Treatment, shortest_length, usual_lengths }
import ./turns { Client, HouseRules, Match, Turn, can_serve, next_match, skips_for }

part board/steps, board/queue, board/starts, board/next_turn, board/cards, board/team, board/ticks

pub type Board {
  // The order of turns. Everyone has a place here, whatever they're doing.
  pub readonly line: List<Therapist> = [],
  pub readonly waiting: List<Client> = [],
  pub readonly work: List<Work> = [],
  pub readonly house: HouseRules = HouseRules {},
  // When the latest of the work that has made way for newer work began.
  pub readonly latest_forgotten: Minute? = none,
  last_id: Int = 0,
  last_ticket: Int = 0,
}
  // Nobody has two places in the line.
  // allow(slow-guard): a cooperative has dozens of therapists at most.
  claim every i, a in @line {
    every j, b in @line { i == j or a.id != b.id }
  }
  // A new id has never been used, so a newcomer can't be paid for the work of someone who has left.
  claim every therapist in @line { therapist.id <= @last_id }
  claim every done in @work { done.person.id <= @last_id }
  claim every therapist in @line {
    every booking in therapist.bookings { booking.id <= @last_id }
  }
  // No two waiting clients have the same ticket.
  // allow(slow-guard): the queue is the people in one waiting room.
  claim every i, a in @waiting {
    every j, b in @waiting { i == j or a.ticket != b.ticket }
  }
  claim every client in @waiting { client.ticket <= @last_ticket }
  // So a newcomer is never taken for one of a party that was already waiting.
  claim every client in @waiting {
    if client.party is some(first) { first <= client.ticket }
  }

pub Board is Json

pub fn Board.new() -> Board { Board {} }

// A light copy, for trying things out on.
pub fn Board.without_work(self) -> Board { Board { ..self, work: [] } }

// The same, without the clients who came after this ticket.
pub fn Board.up_to(self, ticket: Int) -> Board {
  Board { ..self, work: [], waiting: @waiting.filter(client => client.ticket <= ticket) }
}

// Whether this waiting client, and any party of theirs, can't start until someone who is away comes
// back.
pub fn Board.is_stalled(self, client: Client) -> Bool {
  not can_take_together(@line.filter(it => it.state != :away), party_of(@waiting, client))
}

pub fn Board.without_stalled(self) -> Board {
  var waiting = List<Client>(), is_stalled = false
  for position, client in @waiting {
    // The forecast runs this often, so a companion just gets the answer of the one before.
    is_companion = position > 0 and client.is_with(@waiting[position - 1])
    if not is_companion { is_stalled = @is_stalled(client) }
    if not is_stalled { waiting.push(client) }
  }

  Board { ..self, waiting }
}

pub fn Board.therapist(self, id: Int) -> read Therapist? { @line.first_where(it => it.id == id) }

// Whether all the work that began at `from` or later is still on record.
pub fn Board.has_all_work_from(self, from: Int) -> Bool {
  latest = @latest_forgotten else return true
  latest < from
}

pub fn Board.place_of(self, id: Int) -> Size? { @line.find_where(it => it.id == id) }
