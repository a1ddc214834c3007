// A turn board for a cooperative of blind massage therapists.
import site
import ./views/caption { Caption }
import ./views/cards { Cards }
import ./views/masthead { Masthead }

const config = site.Config { base: "./" }

view Page() {
  <div class="page">
    <Masthead/>
    <Caption/>
    <main class="stack"><Cards/></main>
  </div>
}
