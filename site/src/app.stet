import ./charts { Charts }
import ./rack { Rack }

view Page() {
  <div class="app dark">
    <main class="bench"><Charts/><Rack/></main>
  </div>
}
