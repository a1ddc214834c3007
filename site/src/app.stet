// A turn board for a cooperative of blind massage therapists.
import site
import ./views/cards { Cards }
import ./views/masthead { Masthead }

const config = site.Config { base: "./" }

view Page() {
  <div class="page">
    <Masthead/>
    <main class="stack"><Cards/></main>
  </div>
}
