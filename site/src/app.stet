import ./views/lobby { Lobby }

view Page() {
  <main class="light"><Lobby/></main>
}
