import ./paint/scene { Scene }
import ./picture { Picture }
import ./rules/logbook { Logbook }

view Page() {
  <main class="page">
    <header class="masthead"><h1>"The Hill in Our Corn"</h1></header>
    <div class="valley">
      <Picture scene={Scene { village: Logbook {}.village() }} label="A map of the valley"/>
    </div>
  </main>
}
