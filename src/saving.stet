// Saves a sheet and its key together, so that a run which can't save one changes neither file.
// `save` has all the steps, in order.
import file_changes { Snapshot }
import file_details
import io
import unix { FileInfo }

// An SVG, or a set's document of them.
pub data Picture { path: Path, text: Text }

pub data SameFile {}

// A file is replaced whole, and can be put back. What's sent to a stream can't be taken back.
type Route = file | stream(is_stdout: Bool)

data Stream { picture: Picture, is_stdout: Bool }

// `before` is none for a file that we may not read. It can still be saved, but not put back.
data Backup { picture: Picture, before: Snapshot? }

data Abandoned {}

spec fn is_written(picture: Picture) -> Bool {
  file_changes.save_by_writer(picture.path) returned _
    or io.save(picture.path, picture.text.bytes) returned _
    or io.save_or_print(some(picture.path)) returned _
    or io.write_stdout(picture.text.bytes) returned _
}

// Returns true if a picture went to standard output.
pub fn save(pictures: [Picture]) -> Bool {
  require pictures.size <= 2

  // It only succeeds if a write of every picture has.
  claim if succeeds { pictures.all(picture => is_written(picture)) }

  // 1. Find each picture's route just once, since a later look could fail or give another answer.
  // Steps 1 to 4 check the names while we have nothing open that one could lead to.
  (files, streams) = split_by_route(pictures)

  // 2. Refuse two names for one file or stream. That's a wrong option, so it's reported even if
  // the next step would refuse the name too.
  if pictures is [first, second] { refuse_same_file(first.path, second.path) }

  // 3. Refuse a name such as /dev/fd/5 if that isn't open. Our own draft could get its number, and
  // the name would then lead to the other picture's file.
  for picture in pictures { refuse_unopened_descriptor(picture.path) }

  // 4. Step 2 can't see through a link to a file that isn't there yet, so compare where links lead.
  if files is [first, second] {
    refuse_same_file(file_details.resolve_link(first.path), file_details.resolve_link(second.path))
  }

  // 5. Keep what each file holds, since a save can fail even after it has replaced one. Only the
  // last rename shows that a file is mounted by itself, for instance.
  backups = files.map(file => back_up(file))

  // 6. Write a whole draft of the first file, so that most faults show while nothing has changed.
  // It replaces that file last, once steps 7 and 8 have succeeded.
  with_draft(files.first(), () => {
    // 7. Only now send to streams, which can't be taken back.
    send(streams)

    // 8. Save the second file. On a disk that ignores case, two new names may be one file, and
    // that only shows now that it exists.
    if files is [first, second] {
      io.save(second.path, second.text)
      refuse_same_file(first.path, second.path)
    }
  }) catch failure {
    // 9. After a failure, put the files back and remove their drafts. The second was replaced
    // soonest, so it comes first, where a fault at the other can't stop it.
    for backup in reverse backups {
      backup.restore()
      remove_draft(backup.picture.path)
    }

    fail failure
  }

  streams.any(stream => stream.is_stdout)
}

fn split_by_route(pictures: [Picture]) -> (List<Picture>, List<Stream>) {
  claim if succeeds {
    result.0.size + result.1.size == pictures.size and every picture in pictures {
      result.0.has(picture) or result.1.any(stream => stream.picture == picture)
    }
  }

  var files = List<Picture>(), streams = List<Stream>()
  for picture in pictures {
    match route_to(picture.path) {
      :file => files.push(picture)
      :stream(is_stdout) => streams.push(Stream { picture, is_stdout })
    }
  }

  (files, streams)
}

fn route_to(path: Path) -> Route {
  found = io.stat(path) else return :file
  match found.kind {
    // The runtime fills a closed standard stream with a descriptor of its own, and may keep others.
    // Only those are still a link once they're followed, or are no kind of file.
    :link | :unknown => fail io.error(path, :missing)

    // A folder can't take a picture. As a file, it fails when it's backed up, before anything is
    // written or sent. Failing here would be too soon to tell that both options name it.
    :folder => :file
    :file if not is_redirected_stream(path) => :file
    else => :stream(io.is_same_file(path, "/dev/stdout"))
  }
}

// A name such as /dev/stdout is a stream even if it's redirected to a file. It's then a link that
// a save wouldn't follow.
fn is_redirected_stream(path: Path) -> Bool {
  target = file_details.resolve_link(path) catch failure {
    // A disk may deny a look too, so that alone doesn't make it a stream.
    if io.is_same_file(path, "/dev/stdout") or io.is_same_file(path, "/dev/stderr") { return true }
    fail failure
  }

  io.stat_no_follow(target)?.kind == :link
}

fn refuse_same_file(first: Path, second: Path) {
  is_same = if io.exists(first) or io.exists(second) {
    io.is_same_file(first, second)
  } else {
    io.is_within(first, second) and io.is_within(second, first)
  }

  if is_same { fail SameFile {} }
}

// Such a name leads to nothing, like a new file's, but has no folder that could take a new file.
// So this refuses a name in a missing folder too.
fn refuse_unopened_descriptor(path: Path) {
  if io.stat(path) is not none { return }
  if FileInfo.open_parent(file_details.resolve_link(path), :manage) is :failed(reason) {
    fail io.error(path, reason)
  }
}

fn back_up(picture: Picture) -> Backup {
  before = file_changes.snapshot(picture.path) catch io.Error { reason: :denied, .. } {
    return Backup { picture, before: none }
  }

  Backup { picture, before }
}

// Writes a draft beside the file, if there's a file, and calls `rest`. The draft only replaces the
// file if that succeeds.
fn with_draft<E>(file: read Picture?, rest: fn() fails E | io.Error) {
  picture = file else return rest()
  file_changes.save_by_writer(picture.path, draft => {
    draft.add(picture.text)
    draft.sync()  // A full disk has to show now, and not after `rest`.
    rest()
  })
}

fn send(streams: [Stream]) {
  claim if succeeds { streams.all(stream => is_written(stream.picture)) }

  for stream in streams {
    picture = stream.picture

    // Printing to a closed pipe would end the program, and leave the other picture's draft behind.
    if stream.is_stdout {
      io.write_stdout(picture.text)
    } else {
      io.save_or_print(picture.path, add => add(picture.text))
    }
  }
}

// Puts back what the file held before, if the picture has replaced that.
fn Backup.restore(self) {
  before = @before else return
  now = file_changes.snapshot(@picture.path)
  if now.bytes == before.bytes or now.bytes != @picture.text.bytes { return }
  match before.bytes {
    some(bytes) => io.save(@picture.path, bytes)
    none => io.remove(file_details.resolve_link(@picture.path))
  }
}

// A disk fault can make a save leave its draft behind. The next save of the file removes that, so
// this begins one and abandons it. If it can't even begin, there's nothing more to try.
fn remove_draft(path: Path) {
  file_changes.save_by_writer(path, _ => fail Abandoned {}) catch _ {}
}
