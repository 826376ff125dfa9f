// The folder of one database, locked and held open.
//
// Someone may move another database to the same path at any time. So a path is only used to find
// the folder, and everything after that goes through its handle.
import file_details
import io

// Other programs wait until this is dropped. `name` is the name of the database's file in `folder`.
pub type Place { lock: io.Lock, folder: io.Folder, name: Text }

const file_name = "journal"

// A new file has this name until it's whole. A kill may leave one, which the next replaces.
const draft_name = ".journal.unfinished~"

// A lock is tried about once a millisecond, but less often after a second, and would then miss the
// short pauses of a busy program. So this starts again before that.
const lock_wait = 500ms
const waits_before_saying = 20

// Waits for a turn at the folder that has this path once the wait is over.
pub fn Place.new(path: Path) -> Place {
  var waits = 0
  loop {
    folder = io.Folder.open_to_edit(path)
    lock = folder.lock(lock_wait) catch io.Error { reason: :busy, .. } {
      waits += 1
      if waits == waits_before_saying { Log.line("mutuals: {path}: waiting for another program") }
      continue
    }

    if not are_one_file(folder.stat(), io.stat(path)) { continue }
    if folder.stat(file_name)?.kind != :link { return Place { lock, folder, name: file_name } }

    // A handle follows no links, and the file may be a link to elsewhere in its folder.
    target = file_details.resolve_inside_text(path, file_name, :follow)
    (parent, some(name)) = target.cut_last('/') else return Place { lock, folder, name: target }
    return Place { lock, folder: folder.subfolder(parent), name }
  }
}

fn are_one_file(a: io.Stat?, b: io.Stat?) -> Bool {
  a is some(first) and b is some(second) and first.is_same_file(second)
}

pub fn Place.has_file(self) -> Bool { @folder.exists(@name) }

pub fn Place.open_file(self) -> io.File {
  @folder.open_to_write(@name, create: false, durable: false)
}

// Fails if the file has been moved away, or another put in its place.
pub fn Place.check_holds(self, file: io.File) {
  if not are_one_file(file.stat(), @folder.stat(@name)) { fail file.error(:changed) }
}

// Returns another handle for the same file.
pub fn Place.reopen(self, file: io.File) -> io.File {
  reopened = @open_file()
  if not are_one_file(file.stat(), reopened.stat()) { fail file.error(:changed) }
  reopened
}

pub fn Place.sync_name(self) { @folder.sync() }

// Saves the database's first file, and fails with `exists` if there is one by then.
pub fn Place.create_file(self, fill: fn(fn([u8]) fails io.Error) fails io.Error) -> io.File {
  @save(fill, () => @folder.rename_new(draft_name, @name, durable: false))
}

// Saves a file in place of the one that's there, unless `check` fails. No call can both check and
// replace a file, so the check comes last, with nothing slow between it and the rename.
pub fn Place.replace_file(
  self,
  check: fn() fails io.Error,
  fill: fn(fn([u8]) fails io.Error) fails io.Error,
) -> io.File {
  @save(fill, () => {
    check()
    @folder.rename(draft_name, @name, durable: false)
  })
}

// The file and its name are durable when this returns. It's opened before it gets that name, since
// by then the name could be another's.
fn Place.save(
  self,
  fill: fn(fn([u8]) fails io.Error) fails io.Error,
  rename: fn() fails io.Error,
) -> io.File {
  // The empty draft passes on the old file's permissions. Saving over it is quicker than staging
  // the contents, since a save sends them to the disk as they come.
  @folder.remove(draft_name, durable: false)
  @folder.stage(@name, [], draft_name, durable: false)
  file = {
    @folder.save_with(draft_name, fill: add => fill(add))
    draft = @folder.open_to_write(draft_name, create: false, durable: false)
    rename()
    io.File.of(draft.into_handle(), @folder.name_of(@name))
  } catch failure {
    // The first failure is the one to report.
    @folder.remove(draft_name, durable: false) catch _ {}
    fail failure
  }

  @sync_name()
  file
}
