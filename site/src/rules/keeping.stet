// Later clients mustn't take each therapist who comes free, or a party would never start.
import ./board { Board }
import ./forecast { play_forward, starts_of }
import ./parties { can_take_together, is_alone, party_of }
import ./treatments { Minute }
import ./turns { Client }

// The ids of the therapists who are kept for a party, and the minute that they're kept for.
// Whoever has a ticket after `last_ticket` came later than that party.
pub data Keeping { therapists: List<Int>, at: Minute, last_ticket: Int }

// Whether this therapist is kept for a minute that comes before `end`.
pub fn Keeping.is_before(self, id: Int, end: Int) -> Bool { @therapists.has(id) and @at < end }

// It's for the earliest party that those who aren't away could serve, and it's when and with whom
// they'd be expected to start if nobody behind them were served.
pub fn keeping_on(board: Board, now: Minute) -> Keeping? {
  // Someone is kept exactly when there's such a party, and it's for the earliest.
  claim (result is none)
    == every client in board.waiting { not is_in_party_to_serve(board, client) }
  claim if result is some(kept) {
    any position, client in board.waiting {
      is_in_party_to_serve(board, client)
        and party_of(board.waiting, client).last()?.ticket == kept.last_ticket
        and every earlier in 0..position { not is_in_party_to_serve(board, board.waiting[earlier]) }
    }
  }

  claim if result is some(kept) {
    any client in board.waiting { client.ticket == kept.last_ticket }
  }

  party = try first_party_to_serve(board)
  last_ticket = party[party.size - 1].ticket

  // Nobody is behind the party there, and nobody is kept for one that's ahead of it.
  starts = starts_of(party, play_forward(board.up_to(last_ticket), now, (_, _) => none))
  first = starts.first() else panic("those who are here are all free in the end")
  Keeping { therapists: starts.map(start => start.taker.id), at: first.at, last_ticket }
}

spec fn is_in_party_to_serve(board: Board, client: Client) -> Bool {
  not is_alone(board.waiting, client)
    and can_take_together(
      board.line.filter(it => it.state != :away),
      party_of(board.waiting, client),
    )
}

fn first_party_to_serve(board: Board) -> List<Client>? {
  for client in board.waiting {
    if is_alone(board.waiting, client) or board.is_stalled(client) { continue }
    return party_of(board.waiting, client)
  }

  none
}
