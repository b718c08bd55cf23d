import ./observatory
import ./views/planner { Planner }
import ./views/stack { Stack }

view Page() {
  <main class="tonight">
    <Stack game={observatory.game} id={observatory.selected}/>
    <div class="panel"><Planner game={observatory.game}/></div>
  </main>
}
