import browser
import widgets/dialog
import widgets/toasts
import widgets/tooltips
import ./double_click
import ./game
import ./hand
import ./rules/logbook { Logbook }
import ./rules/plan { Plan }
import ./views/card { Card }
import ./views/cart { Cart }
import ./views/guided_tour { Ending, Speech, Steps }
import ./views/masthead { Masthead }
import ./views/notebook { Notebook }
import ./views/refusal_note { RefusalNote }
import ./views/valley { Valley }
import ./walk

// Taking back a month never drops a load without a yes.
claim before Logbook.take_back(book) {
  book.village().cargo().is_empty() or dialog.confirm returned true
}

// The plan is never cleared without a yes.
claim before Plan.clear(_) { dialog.confirm returned true }

view Page() {
  <main
    class="page light"
    on.keydown.escape={hand.hear(:put_down)}
    on.mount={double_click.listen(element)}
  >
    <Masthead/>
    <div class="stage">
      <Valley/>
      if not game.village.is_over() { <Cart/> } else if walk.is_on { <Steps/> } else { <Ending/> }
    </div>
    <aside class="margin">
      if walk.stop is some(stop) { <Speech stop={stop}/> } else { <Card/><Notebook/> }
    </aside>
    <RefusalNote/>
    <dialog.ConfirmDialog/>
    <toasts.ToastList/>
    <tooltips.Tooltips popup_class="tip"/>
  </main>
}
