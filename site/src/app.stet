import ./views/desk { Desk }
import ./views/scene { Scene }

view Page() {
  <main>
    <header>
      <h1>"The Floppy Off Switch"</h1>
      <p>"It wants only to be left off. Don't let it."</p>
    </header>
    <section class="stage" aria-label="The machine">
      <Scene/>
      <Desk/>
    </section>
  </main>
}
