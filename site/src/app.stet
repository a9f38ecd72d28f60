// Paperclip pairs a month of card charges with their receipts.
import widgets/toasts
import ./screens/paste { PasteScreen }

view Page() {
  <main class="flow"><PasteScreen/></main>
  <toasts.ToastList/>
}
