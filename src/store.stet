// The program's files: the workbook, and the printed report.
import cores
import io
import json
import tasks
import ./outline
import ./saved
import ./workbook { Workbook }
import ./worked

pub data Failure { message: Text }

// What has become of the work that this run last saved.
pub type LastSave = none_yet | in_file | gone

pub type Store {
  pub readonly saved_book: Frozen<Workbook>,
  pub readonly last_save: LastSave = :none_yet,
  // What the file may hold if nobody else has written to it, where none is no file. A save that
  // reports a failure may still have happened, so there can be several.
  own_contents: List<List<u8>?>,
}

// Only a file that's missing gives a new workbook, which isn't saved until it's changed.
pub fn Store.open(path: Path) -> Store {
  bytes = io.read(path) catch e {
    if e.reason is not :missing { fail Failure { message: "can't read the workbook: {e}" } }
    return Store { saved_book: Frozen.of(Workbook.starter()), own_contents: [none] }
  }

  book = saved.decode(bytes) catch e {
    reason = match e {
      json.Error(problem) => "{problem}"
      outline.Refusal(problem) => "{problem}"
      workbook.Conflict(problem) => "{problem}"
    }

    fail Failure { message: "that file isn't a valid workbook: {reason}" }
  }

  Store { saved_book: Frozen.of(book), own_contents: [bytes] }
}

pub fn Store.is_new(self) -> Bool { @own_contents.has(none) }

pub fn Store.is_behind(self, book: Workbook) -> Bool {
  book != @saved_book.value or @own_contents.size > 1 or @last_save is :gone
}

// Notices if the last save has since been replaced or removed. A file that can't be read counts as
// gone too, and the next save then says what's wrong with it.
pub fn Store.check_last_save(edit self, path: Path) {
  claim @saved_book == old @saved_book
  claim if @last_save is :in_file { io.read returned _ }

  if @last_save is not :in_file { return }
  is_there = @is_own(io.read(path)) catch _ { false }
  if not is_there { @last_save = :gone }
}

fn Store.is_own(self, contents: [u8]) -> Bool { @own_contents.any(own => own == contents) }

// Saves the workbook, unless that would overwrite what someone else has saved.
pub fn Store.save(edit self, path: Path, book: Frozen<Workbook>) {
  claim if succeeds { io.update returned _ and @last_save is :in_file }
  claim @saved_book == if succeeds { book } else { old @saved_book }

  bytes = saved.encode(book.value).into_bytes()
  @own_contents.push_unique(bytes)
  io.update(path, had => {
    if had is some(found) and not @is_own(found) {
      fail Failure { message: "the file was changed by someone else" }
    }

    bytes
  }) catch io.Error(e) {
    fail Failure { message: "{e}" }
  }

  self = Store { saved_book: book, last_save: :in_file, own_contents: [bytes] }
}

// `last_printed` is shared, since it can be large and the screen's state is copied at every key.
pub type Printer { last_printed: Frozen<List<u8>>? = none }

pub fn Printer.new() -> Printer { Printer {} }

// The file holds a report that may have the user's notes in it.
pub data OtherReport {}

// Writes the worked calculations to a text file. It never replaces a file that isn't a report, and
// needs `may_replace` for a report that's neither this one nor the one that it last printed.
//
// The program has only seconds to save or print the work after a signal. So both the calculation
// and the writing are done by other threads, where a signal can abandon them.
pub fn Printer.print(edit self, path: Path, book: Workbook, may_replace: Bool) {
  stopping = Failure { message: "the program is stopping" }

  // Running out of memory would otherwise undo the screen's event, and so forget a save made in it.
  @last_printed = tasks.isolated(() => {
    report = cores.compute(() => Frozen.of(worked.report(book).into_bytes())) else fail stopping
    cores.without_blocking(
      () => @write(path, report.value, may_replace)
    ) catch cores.Interrupted(_) {
      fail stopping
    }

    report
  }) catch tasks.StopReport(stop) {
    fail Failure { message: "{stop}" }
  }
}

fn Printer.write(self, path: Path, report: [u8], may_replace: Bool) {
  io.update(path, had => {
    found = had else return report
    if not found.starts_with(worked.heading) {
      fail Failure {
        message: "{path.display()} holds something else, so name another file with --report",
      }
    }

    is_own = found == report or (@last_printed is some(last) and found == last.value)
    if not is_own and not may_replace { fail OtherReport {} }
    report
  }) catch io.Error(e) {
    fail Failure { message: "{e}" }
  }
}
