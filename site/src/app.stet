// The page's frame. The rules are in rules/, the readers of pasted text in reading/, and the
// screens in views/.
import icons { Icon }
import widgets/dialog
import widgets/toasts
import widgets/tooltips
import ./store
import ./views/deposits { Deposits }
import ./views/paste { PasteForm }
import ./views/payment_dialog { PaymentDialog }
import ./views/welcome { Welcome }

var is_pasting = false

view Page() {
  <div class="page" id="top">
    <TopBar/>
    <main>
      if store.book.is_empty() {
        <Welcome/>
      } else {
        if store.is_example { <ExampleBanner/> }
        <Deposits/>
      }
    </main>
    if @is_pasting {
      <dialog.Dialog class="paste-dialog" aria-label="Paste more" on.close={@is_pasting = false}>
        <PasteForm on.added={@is_pasting = false}>
          <button type="button" on.click={@is_pasting = false}>"Cancel"</button>
        </PasteForm>
      </dialog.Dialog>
    }
    <PaymentDialog/>
    <toasts.ToastList/>
    <tooltips.Tooltips delay={100ms}/>
  </div>
}

view TopBar() {
  <header class="top-bar">
    <span class="wordmark"><Icon name={icons.scissors}/>"Behind Each Deposit"</span>
    if store.can_undo or not store.book.is_empty() {
      <button class="ghost" aria-label="Undo" disabled={not store.can_undo} on.click={store.undo()}>
        <Icon name={icons.undo_2}/><span class="wide-only">"Undo"</span>
      </button>
    }
    if not store.book.is_empty() and not store.is_example {
      <button aria-label="Paste more" on.click={@is_pasting = true}>
        <Icon name={icons.clipboard_paste}/><span class="wide-only">"Paste more"</span>
      </button>
    }
  </header>
}

view ExampleBanner() {
  <div class="banner">
    <span>"This is a made-up stylist's month, so try anything."</span>
    <button class="small" on.click={store.erase()}>"Start with my own"</button>
  </div>
}
