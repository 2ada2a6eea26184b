import widgets/dialog
import widgets/toasts
import ./game
import ./views/card { Card }
import ./views/cart { Cart }
import ./views/masthead { Masthead }
import ./views/notebook { Notebook }
import ./views/valley { Valley }

view Page() {
  <main class="page light" on.keydown.escape={game.put_down()}>
    <Masthead/>
    <div class="stage">
      <Valley/>
      if not game.village.is_over() { <Cart/> }
    </div>
    <aside class="margin"><Card/><Notebook/></aside>
    <dialog.ConfirmDialog/>
    <toasts.ToastList/>
  </main>
}
