// The buttons that print a screen or save it for a spreadsheet.
import browser
import icons { Icon }
import ../desk

// Without this, Excel garbles accents.
const byte_order_mark = "\u{feff}"

pub view Takeaway(name: Str, sheet: Str) {
  fn download() {
    last = desk.month.book.charges.last() else return
    Files.download(File([byte_order_mark + sheet], "{name}-{last.date}.csv"))
  }

  if not desk.month.book.charges.is_empty() {
    <div class="row no-print">
      <button on.click={Window.print()}><Icon name={icons.printer}/>"Print"</button>
      <button class="primary" on.click={download()}>
        <Icon name={icons.download}/>"Download CSV"
      </button>
    </div>
  }
}
