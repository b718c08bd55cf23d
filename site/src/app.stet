import ./observatory
import ./views/planner { Planner }

view Page() {
  <main class="panel"><Planner game={observatory.game}/></main>
}
