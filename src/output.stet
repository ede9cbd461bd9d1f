// Writes the sheet and the key, so that a run that fails leaves their files as they were.
import file_changes
import file_details
import io

// A page with no path is printed.
pub data Page { path: Path?, text: Text }

// Whoever was reading standard output has stopped, as `head` does.
pub type ReaderLeft {}

// Returns the file that saving the page would replace or create, past any link. A pipe, a device or
// a descriptor such as /dev/fd/3 isn't one.
fn Page.file(self) -> Path? {
  file = file_details.resolve_link(try @path) catch io.Error { reason: :denied, .. } { return none }
  match io.stat_no_follow(file)?.kind {
    none | some(:file) => file
    some(:folder) => fail io.error(file, :is_folder)
    else => none
  }
}

fn Page.write(self) {
  if @path is some(path) and (@file() is not none or not io.is_same_file(path, "/dev/stdout")) {
    return io.save_or_print(path, add => add(@text))
  }

  // `save_or_print` would end the program at a closed pipe, before anything could be cleaned up.
  io.write_stdout(@text) catch io.Error { reason: :closed, .. } { fail ReaderLeft {} }
}

// Writes `other` once this page is safely on the disk, but before it has replaced its file.
fn Page.save_after(self, file: Path, other: Page) {
  file_changes.save_by_writer(file, draft => {
    draft.add(@text)
    draft.sync()
    other.write()
  })
}

// What a file held before the run, which is none if it was missing.
data Earlier { file: Path, bytes: List<u8>? }

// A file that may be replaced but not read can't be put back.
fn Page.earlier(self) -> Earlier? {
  file = try @file()
  if not io.exists(file) { return Earlier { file, bytes: none } }
  Earlier { file, bytes: io.read(file) catch io.Error { reason: :denied, .. } { return none } }
}

// This leaves the file alone unless the page got into it, since another run may have saved it.
fn Earlier.put_back(self, page: Page) {
  if not io.exists(@file) or io.read(@file) != page.text.bytes { return }
  match @bytes {
    none => io.remove(@file)
    some(bytes) => if bytes != page.text.bytes { io.save(@file, bytes) }
  }
}

// No file is replaced until both pages are written in full, and no sheet comes out before its key
// is.
fn write_pages(sheet: Page, key: Page?) {
  some(answers) = key else return sheet.write()
  if sheet.file() is some(file) { return sheet.save_after(file, answers) }
  if answers.file() is some(file) { return answers.save_after(file, sheet) }
  answers.write()
  sheet.write()
}

pub fn write(sheet: Page, key: Page?) {
  (earlier_sheet, earlier_key) = (sheet.earlier(), key?.earlier())

  // The disk can still refuse the last step of a save, when a file has already been replaced.
  write_pages(sheet, key) catch e {
    for (page, earlier) in [(some(sheet), earlier_sheet), (key, earlier_key)] {
      (some(new), some(was)) = (page, earlier) else continue
      was.put_back(new) catch lost { Log.line("contours: may not be as it was: {lost}") }
    }

    fail e
  }
}
