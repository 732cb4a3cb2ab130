// Saves a sheet and its key together, so that a run which can't save one changes neither file.
import file_changes { Snapshot }
import file_details
import io
import unix { FileInfo }

// An SVG, or a set's document of them.
pub data Picture { path: Path, text: Text }

pub data SameFile {}

data Abandoned {}

// How a picture gets to its name. It's found once, before anything is written, since a later look
// could fail or give another answer.
type Route = file | stdout | stream

// A name such as /dev/stdout is a stream even if it's redirected to a file. It's then a link that
// a save wouldn't follow.
fn Picture.is_redirected(self) -> Bool {
  target = file_details.resolve_link(@path) catch failure {
    // A disk may deny a look too, so that alone doesn't make it a stream.
    if io.is_same_file(@path, "/dev/stdout") or io.is_same_file(@path, "/dev/stderr") {
      return true
    }

    fail failure
  }

  io.stat_no_follow(target)?.kind == :link
}

fn Picture.route(self) -> Route {
  found = io.stat(@path) else return :file
  match found.kind {
    // The runtime fills a closed standard stream with a descriptor of its own, and may keep others.
    // Only those are still a link once they're followed, or are no kind of file.
    :link | :unknown => fail io.error(@path, :missing)
    :folder => :file
    :file if not @is_redirected() => :file
    else => if io.is_same_file(@path, "/dev/stdout") { :stdout } else { :stream }
  }
}

fn Picture.send(self, route: Route) {
  // Printing to a closed pipe would end the program, and leave the other picture's draft behind.
  if route == :stdout { io.write_stdout(@text) } else { io.save_or_print(@path, add => add(@text)) }
}

// Writes a whole draft beside the file, and calls `rest`. The draft only replaces the file if that
// succeeds.
fn Picture.save_after<E>(self, rest: fn() fails E | io.Error) {
  file_changes.save_by_writer(@path, draft => {
    draft.add(@text)
    draft.sync()  // A full disk has to show now, and not after `rest`.
    rest()
  })
}

// A disk fault can make a save leave its draft behind. The next save of the file removes that, so
// this begins one and abandons it. If it can't even begin, there's nothing more to try.
fn Picture.remove_draft(self) {
  file_changes.save_by_writer(@path, _ => fail Abandoned {}) catch _ {}
}

// Returns none for a file that we may not read. It can still be saved, but not put back.
fn Picture.backup(self) -> Snapshot? {
  file_changes.snapshot(@path) catch io.Error { reason: :denied, .. } { return none }
}

// Puts back what the file held before, if this picture has replaced that.
fn Picture.take_back(self, backup: Snapshot?) {
  before = backup else return
  now = file_changes.snapshot(@path)
  if now.bytes == before.bytes or now.bytes != @text.bytes { return }
  match before.bytes {
    some(bytes) => io.save(@path, bytes)
    none => io.remove(file_details.resolve_link(@path))
  }
}

fn refuse_same_file(first: Path, second: Path) {
  is_same = if io.exists(first) or io.exists(second) {
    io.is_same_file(first, second)
  } else {
    io.is_within(first, second) and io.is_within(second, first)
  }

  if is_same { fail SameFile {} }
}

// A name that leads to nothing needs a folder that can take it, which /dev/fd can't. Otherwise it
// might come to lead to a descriptor that a save opens, and so to the other picture's file.
fn Picture.refuse_no_folder(self) {
  if io.stat(@path) is not none { return }
  if FileInfo.open_parent(file_details.resolve_link(@path), :manage) is :failed(reason) {
    fail io.error(@path, reason)
  }
}

// Leaves the files as they were if `write` fails, which it may even after it has replaced them.
fn undo_on_failure<E>(files: [Picture], write: fn() fails E | io.Error) {
  backups = files.map(file => file.backup())
  write() catch failure {
    // The last file is replaced soonest, so a fault at the first mustn't stop us from undoing that.
    for at, file in reverse files {
      file.take_back(backups[at])
      file.remove_draft()
    }

    fail failure
  }
}

// Both drafts are written before either file is replaced, so there's seldom anything to take back.
// But only a rename shows that a file is mounted by itself, or that two new names are one file on a
// disk that ignores case.
fn save_files(first: Picture, second: Picture) {
  // A link to a file that isn't there yet is only seen through once it's resolved.
  refuse_same_file(file_details.resolve_link(first.path), file_details.resolve_link(second.path))
  undo_on_failure([first, second], () => first.save_after(() => {
    io.save(second.path, second.text)
    refuse_same_file(first.path, second.path)
  }))
}

// Returns true if a picture went to standard output. A stream can't be taken back, so it's sent
// after the file's draft is written, and before that replaces anything.
pub fn save(pictures: [Picture]) -> Bool {
  require pictures.size <= 2

  // It only succeeds if a write of every picture has.
  claim if succeeds {
    pictures.all(
      picture => file_changes.save_by_writer(picture.path) returned _
        or io.save(picture.path, picture.text.bytes) returned _
        or io.save_or_print(some(picture.path)) returned _
        or io.write_stdout(picture.text.bytes) returned _
    )
  }

  // These looks have to come first, while we have nothing open that a name could lead to.
  routes = pictures.map(picture => picture.route())
  if pictures is [first, second] { refuse_same_file(first.path, second.path) }
  for picture in pictures { picture.refuse_no_folder() }

  match (pictures, routes[..]) {
    ([first, second], [:file, :file]) => save_files(first, second)
    ([file, stream], [:file, route]) | ([stream, file], [route, :file]) =>
      undo_on_failure([file], () => file.save_after(() => stream.send(route)))
    ([file], [:file]) => undo_on_failure([file], () => file.save_after(() => {}))
    else => for at, stream in pictures { stream.send(routes[at]) }
  }

  routes.has(:stdout)
}
