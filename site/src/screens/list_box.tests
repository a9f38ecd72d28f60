import test_tabs { BrowserTab, css, open_tab, role }
import ../helpers { owed }

with test_tabs

const headings = "Date,Description,Amount,Cardholder"

fn open_with_files() -> BrowserTab {
  tab = open_tab("/")
  tab.add_file("dana.csv", "text/csv", "{headings}\n2026-12-04,NOPA,48.00,Dana".bytes)
  tab.add_file("sam.csv", "text/csv", "{headings}\n2026-12-05,ZUNI,20.00,Sam".bytes)
  tab.add_file("card.xlsx", "application/zip", [0x50, 0x4b, 0x03, 0x04, 0xff])
  tab
}

fn charges_found(tab: BrowserTab) -> List<Text> {
  tab.texts(css(".found")).map(found => Text(found.cut(',').0))
}

test "a dropped file fills its list, unless it isn't text" {
  set_time_limit(2m)
  tab = open_tab("/")
  tab.add_file("card.csv", "text/csv", "Dec 5,NOPA,48.00".bytes)
  tab.add_file("card.xlsx", "application/zip", [0x50, 0x4b, 0xff])
  tab.drop_files(role(:group, "Card charges list"), ["card.csv"])
  tab.drop_files(role(:group, "Card charges list"), ["card.xlsx"])
  expect tab.value("Card charges") == "Dec 5,NOPA,48.00"
  expect tab.has_text(css(".toast"), "isn't plain text")
}

test "a file doesn't wipe out a list without asking" {
  set_time_limit(2m)
  (answer, expected) = each(("Cancel", "old"), ("Add to them", "old\nnew"), ("Replace them", "new"))
  tab = open_tab("/")
  tab.type("Receipts", "old")
  tab.add_file("more.csv", "text/csv", "new".bytes)
  tab.drop_files(role(:group, "Receipts list"), ["more.csv"])
  tab.click(answer)
  expect tab.value("Receipts") == expected
}

test "two cardholders' files that are dropped together are both read" {
  set_time_limit(2m)
  has_spreadsheet = each(false, true)
  tab = open_with_files()
  files: List<Str> = if has_spreadsheet {
    ["card.xlsx", "dana.csv", "sam.csv"]
  } else {
    ["dana.csv", "sam.csv"]
  }

  tab.drop_files(role(:group, "Card charges list"), files)
  expect charges_found(tab) == ["2 charges for $68.00"]
  expect tab.count(css("dialog, .problems")) == 0
  expect tab.has_text(css("body"), "card.xlsx isn't plain text") == has_spreadsheet

  tab.click("Find matches")
  expect owed(tab) == ["Dana", "1 missing, for $48.00", "Sam", "1 missing, for $20.00"]
}

test "one question settles all the files that are dropped on a list that has lines" {
  set_time_limit(2m)
  (answer, found) = each(
    ("Add to them", "3 charges for $98.00"),
    ("Replace them", "2 charges for $68.00"),
    ("Cancel", "1 charge for $30.00"),
  )
  tab = open_with_files()
  tab.type("Card charges", "{headings}\n2026-12-02,SHELL,30.00,Priya")
  tab.drop_files(role(:group, "Card charges list"), ["dana.csv", "sam.csv"])
  tab.click(answer)
  expect charges_found(tab) == [found] and tab.count(css("dialog")) == 0
}

// What a file holds, with ~ for its number, and what the page should say of it.
table Contents | text: Str           | fault: Str {
  one_line     | "file ~"            | ""
  two_lines    | "file ~\r\nend ~\n" | ""
  blank        | " \n"               | "is empty"
  wide_text    | "f\u{0}~\u{0}"      | "isn't plain text"
  spreadsheet  | "PK"                | "isn't plain text"
}

// Each kind of file by itself, and then all of them with that one first.
fn mixes() -> List<List<Contents>> {
  all = Contents.all
  List.filled_by(all.size, at => all[at..=at].list())
    + List.filled_by(all.size, at => all[at..] + all[..at])
}

test "every dropped file is taken or named, unless the user cancels" {
  set_time_limit(3m)
  box = each("Card charges", "Receipts")

  // There's nothing to answer if the box starts empty.
  answer = each("", "Add to them", "Replace them", "Cancel")
  typed: List<Text> = if answer.is_empty() { [] } else { ["typed"] }
  tab = open_tab("/")
  for round, mix in mixes() {
    var names = List<Text>(), lines = List<Text>(), faults = List<Text>()
    for at, contents in mix {
      (name, text) = ("{round}-{at}.csv", contents.text.replace("~", "{at}"))
      ending: List<u8> = if contents == :spreadsheet { [0xff] } else { [] }
      tab.add_file(name, "text/csv", concat([text, ending]))
      if contents.fault.is_empty() {
        lines.append(lines_of(text))
      } else {
        faults.push("{name} {contents.fault}.")
      }

      names.push(name)
    }

    tab.type(box, typed.join(""))
    tab.drop_files(role(:group, "{box} list"), names.map(name => name[..]))
    said = tab.texts(css(".toast")).join(" ")
    expect said.count(".csv") == faults.size and faults.all(fault => said.contains(fault))

    if not answer.is_empty() and not lines.is_empty() { tab.click(answer) }
    expected = match answer {
      _ if lines.is_empty() => typed
      "Add to them" => typed + lines
      "Cancel" => typed
      else => lines
    }

    expect lines_of(tab.value(box)) == expected and tab.count(css("dialog")) == 0
    if not faults.is_empty() { tab.click("Dismiss") }
  }
}

test "a dropped file that has no headings is read by those of the file above it" {
  set_time_limit(2m)
  tab = open_tab("/")
  headed = "Cardholder,Date,Description,Amount\nDana,2026-12-04,NOPA,48.00"
  tab.add_file("dana.csv", "text/csv", headed.bytes)
  tab.add_file("sam.csv", "text/csv", "Sam,2026-12-05,ZUNI,20.00".bytes)
  tab.drop_files(role(:group, "Card charges list"), ["dana.csv", "sam.csv"])
  expect charges_found(tab) == ["2 charges for $68.00"] and tab.count(css(".problems")) == 0

  tab.click("Find matches")
  expect owed(tab) == ["Dana", "1 missing, for $48.00", "Sam", "1 missing, for $20.00"]
  expect tab.texts(css("article .printed")) == ["NOPA", "ZUNI"]
}
