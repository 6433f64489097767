import ./stage { Nest }

view Page() {
  <main class="game dark">
    <div class="stage"><Nest/></div>
  </main>
}
