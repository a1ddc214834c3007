// The clients who are waiting, in the order that they came.
import icons { Icon }
import ../rules/board { Step }
import ../rules/forecast { expected_starts, starts_of }
import ../rules/parties { parties_in }
import ../rules/turns { Client }
import ../state/desk
import ../state/moves
import ../words/labels { label }
import ../words/outlook { start_text }
import ../words/sentences { capitalized, client_name, client_names, order_text }

// The button that was pressed goes away, so the focus moves to the heading.
fn change_queue(step: Step) {
  moves.attempt(step)
  Window.focus("queue")
}

pub view Queue() {
  live starts = expected_starts(desk.board, desk.now)

  <section class="panel" aria-labelledby="queue">
    <h2 id="queue" tabindex="-1">{label(:waiting_clients)}</h2>
    if desk.board.waiting.is_empty() {
      <p class="muted">{label(:nobody_waiting)}</p>
    } else {
      <ol class="list queue">
        for party in parties_in(desk.board.waiting) key party[0].ticket {
          outlook = start_text(starts_of(party, @starts), desk.now)
          if party.size > 1 and party[0].party is some(number) {
            <Party number={number} members={party} outlook={outlook}/>
          } else {
            <li><Waiter client={party[0]} outlook={outlook}/></li>
          }
        }
      </ol>
    }
  </section>
}

view Party(number: Int, members: [Client], outlook: Str) {
  <li class="party">
    <div class="part">
      <div>
        <strong>{label(:together)}</strong>
        <div class="muted">{outlook}</div>
      </div>
      <button
        aria-label={label(:split_named(client_names(members)))}
        on.click={change_queue(:split_party(number))}
      >
        {label(:split)}
      </button>
    </div>
    for client in members {
      <div class="part member"><Waiter client={client}/></div>
    }
  </li>
}

view Waiter(client: Client, outlook: Text? = none) {
  name = client_name(client)

  <div>
    <strong>{capitalized(name)}</strong>
    ": {order_text(client.order)}. "
    if client.asked_for is some(person) { {label(:asked_for(desk.name_of(person.id)))} }
    if outlook is some(text) { <div class="muted">{text}</div> }
  </div>
  <button
    class="icon"
    aria-label={label(:remove_named(name))}
    on.click={change_queue(:remove_client(client.ticket))}
  >
    <Icon name={icons.x}/>
  </button>
}
