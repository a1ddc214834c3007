// The clients who are waiting, in the order that they came.
import icons { Icon }
import ../rules/forecast { expected_starts, starts_of }
import ../state/desk
import ../state/moves
import ../words/labels { label }
import ../words/outlook { start_text }
import ../words/sentences { capitalized, client_name, order_text }

pub view Queue() {
  live starts = expected_starts(desk.board, desk.now)

  fn remove(ticket: Int) {
    moves.attempt(:remove_client(ticket))
    Window.focus("queue")
  }

  <section class="panel" aria-labelledby="queue">
    <h2 id="queue" tabindex="-1">{label(:waiting_clients)}</h2>
    if desk.board.waiting.is_empty() {
      <p class="muted">{label(:nobody_waiting)}</p>
    } else {
      <ol class="list queue">
        for client in desk.board.waiting {
          name = client_name(client)
          <li>
            <div>
              <strong>{capitalized(name)}</strong>
              ": {order_text(client.order)}. "
              if client.asked_for is some(person) { {label(:asked_for(desk.name_of(person.id)))} }
              <div class="muted">{start_text(starts_of([client], @starts), desk.now)}</div>
            </div>
            <button
              class="icon"
              aria-label={label(:remove_named(name))}
              on.click={remove(client.ticket)}
            >
              <Icon name={icons.x}/>
            </button>
          </li>
        }
      </ol>
    }
  </section>
}
