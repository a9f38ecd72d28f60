// The box that one list is pasted into, with what was read from it.
import icons { Icon }
import locale
import time { Date }
import uploads
import widgets/dialog
import widgets/toasts
import ../parts/fold { Fold, ShowMore }
import ../reading/dates { Order }
import ../reading/lists { Notes, Source }
import ../reading/rows { Headings, ListKind, lines_of }

pub view ListBox(
  title: Str,
  kind: ListKind,
  example: Str,
  source: Source,
  notes: Notes,
  found: Str,
  dates: [Date],
  on.change: Source,
  children: view(),
) {
  // The files' texts, while the user is asked what to do with the lines that are already there.
  var opened = List<Text>()

  fn settle(lines: Source) {
    @opened.clear()
    on.change(lines)
  }

  action open(files: List<File>) {
    queue if running

    texts = await read_or_name(files)
    if texts.is_empty() { return }
    if source.text.is_blank() {
      await on.change(Source { text: stacked(texts) })
    } else {
      @opened.append(texts)
    }
  }

  <uploads.DropZone
    class="panel stack box"
    role="group"
    aria-label="{title} list"
    on.files={open(value)}
  >
    <div class="row">
      <h2>{title}</h2>
      <uploads.FileButton
        class="ghost small end"
        accept=".csv,.tsv,.txt"
        multiple={false}
        aria-label="Open a file of {title.lower_ascii()}"
        on.files={open(value)}
      >
        <Icon name={icons.folder_open}/>
        "Open a file"
      </uploads.FileButton>
    </div>
    <textarea
      aria-label={title}
      placeholder={example}
      spellcheck="false"
      value={source.text}
      on.input={on.change(Source { ..source, text: value })}
    ></textarea>
    if dates.min() is some(first) and dates.max() is some(last) {
      <div class="row">
        <p class="status success found">"{found}, {locale.date(first)} to {locale.date(last)}"</p>
        if notes.order is some(order) {
          <select
            class="end"
            aria-label="Dates in {title.lower_ascii()}"
            value={order}
            on.change={on.change(Source { ..source, order: value })}
          >
            <option value={Order.month_first.name}>"Month/day"</option>
            <option value={Order.day_first.name}>"Day/month"</option>
          </select>
        }
      </div>
    }
    <ColumnsTaken tables={notes.headings} kind={kind}/>
    <ReadingNotes notes={notes} text={source.text}/>
    children()
  </uploads.DropZone>
  if not @opened.is_empty() {
    <AddOrReplace
      files={@opened.size}
      on.add={settle(Source { ..source, text: stacked([source.text] + @opened) })}
      on.replace={settle(Source { text: stacked(@opened) })}
      on.close={@opened.clear()}
    />
  }
}

// Returns the text of each file that has some, and names the others.
fn read_or_name(files: [File]) -> List<Text> {
  var texts = List<Text>(), faults = List<Text>()
  for file in files {
    match await Files.read_text(file) {
      some(text) if text.is_blank() => faults.push("{Files.name(file)} is empty.")
      // Some files of other kinds happen to be valid UTF-8.
      some(text) if not text.has(0) => texts.push(text)
      else => faults.push("{Files.name(file)} isn't plain text.")
    }
  }

  if not faults.is_empty() {
    advice = "Save a list as CSV in UTF-8, or paste its cells."
    toasts.show("{faults.join(" ")} {advice}", kind: :error, duration: 5s + 3s * faults.size)
  }

  texts
}

// Starts each text on a new line, under the one before.
fn stacked(texts: [Text]) -> Text {
  var all = ""
  for text in texts {
    all = if all.is_empty() { text } else { "{all.trim_end()}\n{text}" }
  }

  all
}

view AddOrReplace(files: Int, on.add, on.replace, on.close) {
  subject = if files == 1 { Text("the file") } else { "the {files} files" }

  <dialog.Dialog aria-label="Add or replace" on.close={on.close()}>
    <div class="stack">
      <h2>"This list already has lines"</h2>
      <p>"Should {subject} go under them, or take their place?"</p>
      <div class="row">
        <button class="ghost end" on.click={on.close()}>"Cancel"</button>
        <button on.click={on.replace()}>"Replace them"</button>
        <button class="primary" on.click={on.add()}>"Add to them"</button>
      </div>
    </div>
  </dialog.Dialog>
}

view ColumnsTaken(tables: [Headings], kind: ListKind) {
  for taken in tables key taken.line {
    <p class="taken muted">
      if tables.size > 1 { "Under line {taken.line}: " }
      "Date from " <b>{taken.date}</b>
      ", merchant from " <b>{taken.merchant}</b>
      ", amount from " <b>{taken.amount}</b>
      if taken.cardholder is some(heading) {
        ", and cardholder from " <b>{heading}</b> "."
      } else {
        ", and no cardholder."
      }
    </p>
    if kind == :statement and taken.cardholder is none {
      <p class="alert warning">
        "No cardholder column was found, so these charges go on “Company card”. Heading one “Cardholder” mends that."
      </p>
    }
  }
}

view ReadingNotes(notes: Notes, text: Str) {
  var fold = Fold { shown_at_first: 5 }
  live lines = lines_of(text)
  live shown = @fold.shown(notes.problems.size)

  if notes.is_negated {
    <p class="muted">
      "Where most of a bank's amounts are negative, those were read as purchases, and the rest as credits."
    </p>
  }
  if not notes.problems.is_empty() {
    <div class="problems" role="status">
      <strong>"{notes.problems.size.with_noun("line", "lines")} will be left out"</strong>
      <ul>
        for problem in notes.problems.first_items(@shown) key problem.line {
          <li>
            "Line {problem.line} {problem.fault.wording}: "
            <span class="printed">{(@lines.get(problem.line - 1) else "").first_chars(60)}</span>
          </li>
        }
      </ul>
      <ShowMore class="small" fold={edit @fold} count={notes.problems.size}/>
    </div>
  }
}
