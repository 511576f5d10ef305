// The job book's dialog.
import fields
import icons { Icon }
import locale
import unicode
import extra/data_table
import widgets/dialog
import ../bench
import ../book { Entry }
import ../words

// The search reads a row's fields, and not its cells, so `prices` has each way to type the price.
data Row { entry: Entry, prices: Text }
Row is fields.Fields

fn Row.new(entry: Entry) -> Row {
  (plain, grouped) = (entry.yen, entry.yen.with_commas())
  Row { entry, prices: "¥{plain} ¥{grouped} ￥{plain} ￥{grouped}" }
}

fn columns() -> List<data_table.Column> {
  [
    data_table.column("entry.name", "Job", cell_class: "wrap", also_shows: ["entry.work"]),
    data_table.column("entry.quoted", "Quoted"),
    data_table.column("entry.pieces", "Pieces"),
    data_table.column("entry.yen", "Price", also_shows: ["prices"]),
    data_table.actions_column("Delete"),
  ]
}

pub view JobBook(on.close) {
  live is_empty = book.entries?.is_empty() == true
  live rows = book.entries.map(entries => entries.map(entry => Row(entry)))
  live table =
    data_table.table(@rows, row => row.entry.id, columns(), default_sort: "-entry.quoted")

  <dialog.Dialog class="book" aria-label="Job book" on.close={on.close()}>
    <header>
      <h2>"Job book"</h2>
      <button class="ghost icon" aria-label="Close" on.click={on.close()}>
        <Icon name={icons.x}/>
      </button>
    </header>
    <NewEntry/>
    <Condition
      is_empty={@is_empty}
      is_unavailable={book.is_unavailable}
      unreadable={book.unreadable}
    />
    if not @is_empty {
      <data_table.Search table={@table} label="Search the book"/>
      <data_table.Table table={@table} label="Saved jobs">
        view cell(row, field) {
          entry = row.entry
          match field {
            "entry.name" => {
              <button
                class="link"
                aria-label="Open {entry.name}"
                data-id={entry.id}
                on.click={
                  book.open(entry)
                  on.close()
                }
              >
                {entry.name}
              </button>
              <small class="work">{entry.work}</small>
            }
            "entry.quoted" => "{locale.moment_date(entry.quoted)}"
            "entry.yen" => "{words.yen(entry.yen)}"
            "actions" => {
              <button
                class="ghost icon"
                aria-label="Delete {entry.name}"
                on.click={book.remove(entry)}
              >
                <Icon name={icons.trash}/>
              </button>
            }
            else => "{@table.cell_text(row, field)}"
          }
        }
      </data_table.Table>
      if @table.page_count > 1 { <data_table.Footer table={@table}/> }
    }
  </dialog.Dialog>
}

// This takes the book's state as parameters, since a page test can't have the browser refuse.
view Condition(is_empty: Bool, is_unavailable: Bool, unreadable: Int) {
  if is_unavailable {
    <p class="danger">"The browser wouldn't read the book, so some jobs may be missing here."</p>
  }
  if unreadable > 0 {
    <p class="unread danger">
      "{unreadable.with_noun("saved job", "saved jobs")} can't be read by this page."
    </p>
  }
  if is_empty and unreadable == 0 and not is_unavailable {
    <p class="empty">
      "Jobs that you save are kept in this browser, with the price that you quoted."
    </p>
  }
}

view NewEntry() {
  var name = ""
  live trimmed = unicode.trim(@name)

  fn save() {
    book.add(@trimmed)
    @name = ""
  }

  if bench.quote is some(priced) {
    <form on.submit={save()}>
      <label>
        "Name this job"
        <input autofocus maxlength="80" placeholder="Pump shafts for Tanaka" value={edit @name}/>
      </label>
      <button class="primary" disabled={@trimmed.is_empty()}>
        "Save at {words.yen(priced.total)}"
      </button>
    </form>
  } else {
    <p class="muted">"The job on the bench has no quote, so it can't be saved yet."</p>
  }
}
