import ./charts { Charts }

view Page() {
  <div class="app dark">
    <main class="bench"><Charts/></main>
  </div>
}
