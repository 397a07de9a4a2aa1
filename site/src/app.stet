import ./lobby { Lobby }

view Page() {
  <div class="app dark"><Lobby/></div>
}
