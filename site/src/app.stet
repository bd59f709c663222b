import ./line_map { LineMap }
import ./rack { Rack }
import ./stage { Stage }
import ./ticket { Ticket }

view Page() {
  <div class="game light">
    <header>
      <h1>"Luggage " <i>"Around the Bend"</i></h1>
      <LineMap/>
    </header>
    <main>
      <Stage/>
      <Rack/>
      <aside>
        <Ticket/>
      </aside>
    </main>
  </div>
}
