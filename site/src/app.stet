// The page's frame. The rules are in rules/, the readers of pasted text in reading/, and the
// screens in views/.
import icons { Icon }
import widgets/dialog
import widgets/tabs
import widgets/toasts
import widgets/tooltips
import ./analysis
import ./screen { Screen }
import ./store
import ./views/deposits { Deposits }
import ./views/income { Income }
import ./views/outstanding { Outstanding }
import ./views/paste { PasteForm }
import ./views/payment_dialog { PaymentDialog }
import ./views/payments { Payments }
import ./views/welcome { Welcome }

var is_pasting = false

view Page() {
  <div class="page" id="top">
    <TopBar/>
    <main>
      if store.book.is_empty() {
        <Welcome/>
      } else {
        <Screens/>
      }
    </main>
    if @is_pasting {
      <dialog.Dialog class="paste-dialog" aria-label="Paste more" on.close={@is_pasting = false}>
        <PasteForm on.added={@is_pasting = false}>
          <button type="button" on.click={@is_pasting = false}>"Cancel"</button>
        </PasteForm>
      </dialog.Dialog>
    }
    <PaymentDialog/>
    <dialog.ConfirmDialog/>
    <toasts.ToastList/>
    <tooltips.Tooltips delay={100ms}/>
  </div>
}

view TopBar() {
  <header class="top-bar">
    <span class="wordmark"><Icon name={icons.scissors}/>"Behind Each Deposit"</span>
    if store.can_undo or not store.book.is_empty() {
      <button class="ghost" aria-label="Undo" disabled={not store.can_undo} on.click={store.undo()}>
        <Icon name={icons.undo_2}/><span class="wide-only">"Undo"</span>
      </button>
    }
    if store.is_example and not store.book.is_empty() {
      <span class="example">
        <span>"This is a made-up month, so try anything."</span>
        <button class="small" on.click={store.erase()}>"Start with my own"</button>
      </span>
    } else if not store.book.is_empty() {
      <button aria-label="Paste more" on.click={@is_pasting = true}>
        <Icon name={icons.clipboard_paste}/><span class="wide-only">"Paste more"</span>
      </button>
    }
  </header>
}

view Screens() {
  <tabs.Tabs
    id="screens"
    aria-label="Screens"
    items={Screen.all}
    selected={screen.current}
    on.select={screen.show(value)}
  >
    view label(item) {
      {item.label}
      if item == :outstanding and not analysis.overdue.is_empty() {
        <span class="badge danger">
          "{analysis.overdue.size}"<span class="sr-only">" overdue"</span>
        </span>
      }
    }
  </tabs.Tabs>
  <tabs.Panel id="screens" class="screen">
    match screen.current {
      :deposits => <Deposits/>
      :outstanding => <Outstanding/>
      :income => <Income/>
      :payments => <Payments/>
    }
  </tabs.Panel>
}
