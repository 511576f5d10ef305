// The job book: quotes that have been given, to look up when a customer orders again.
import fields
import json { Json }
import page
import storage
import widgets/toasts
import ./bench
import ./entry/sheet { Sheet }
import ./words

// `yen` is the price as it was quoted, whatever has changed about the lathe since.
pub data Entry {
  id: Text,
  name: Text,
  quoted: Moment,
  work: Text,
  pieces: Int,
  yen: Int,
  sheet: Sheet = Sheet {},
}

pub Entry is Json
pub Entry is fields.Fields { skip sheet }

live records = storage.records<Entry>("jobs")

pub live entries: List<Entry>? = if @records.is_loading { none } else { @records.all.values() }

// What's saved, but isn't among the entries.
pub live unreadable = @records.unreadable.size
pub live is_unavailable = @records.is_unavailable

// Files the job on the bench, if it has a quote.
pub fn add(name: Str) {
  (:planned(choices), some(terms), some(priced)) =
    (bench.outcome, bench.terms, bench.quote) else return
  entry = Entry {
    id: page.uuid(),
    name,
    quoted: Clock.now(),
    work: words.work(bench.sheet.metal.grade, choices.shaft),
    pieces: terms.pieces,
    yen: priced.total,
    sheet: bench.sheet.with_job_of(bench.sheet),
  }

  @records.set(entry.id, entry)
}

pub fn open(entry: Entry) {
  bench.take_up(entry.sheet, entry.yen, "Opened “{entry.name}”, on the lathe as it is now.")
}

pub action remove(entry: Entry) {
  overlap if running

  @records.remove(entry.id)
  if await toasts.show_with_button("Deleted “{entry.name}”.", "Undo") {
    @records.set(entry.id, entry)
  }
}
