// Reads a folder of scans, and saves a file without harming them. No other module uses files.
import cores
import io
import xxh
import ./border { Margins }
import ./grid { Grid }
import ./plane { Plane }
import ./scan { Scan }
import ./scan_file
import ./scan_list { Entry }

const list_name = "scans.csv"

pub data BadBatch { message: Text }

// Returns the scans in the order of scanning. If one can't be read, the whole batch fails, since
// leaving it out could change what's said of the others.
pub fn load(folder: Path, margins: Margins?) -> List<Scan> {
  claim if succeeds { scan.are_in_session_order(result) }
  claim if succeeds {
    any scan_list.parse(_) returned entries { result.map(each => each.entry) == entries }
  }

  claim if succeeds {
    every each in result { each.has_border(margins) }
  }

  // No two of the scans came from one file.
  claim if succeeds {
    any load_scans(_, _, _) returned loaded {
      loaded.all_distinct(each => each.id) and result == loaded.map(each => each.scan)
    }
  }

  list = io.read_text("{folder}/{list_name}") catch e { fail BadBatch { message: e.unquoted() } }
  entries = scan_list.parse(list) catch e { fail bad_file(list_name, e.message()) }
  loaded = load_scans(folder, entries, margins)
  refuse_repeats(loaded)
  refuse_copies(loaded)
  loaded.map(each => each.scan)
}

// What the system knows a file by, whatever path or link led to it.
data FileId { device: Int, inode: Int }

data Loaded { scan: Scan, id: FileId, fingerprint: u64 }

// A file that was listed under two strips would be checked against itself. scan_list.stet has
// already refused a name that's repeated, by its line. This catches another path or a link.
fn refuse_repeats(loaded: [Loaded]) {
  claim succeeds == loaded.all_distinct(each => each.id)

  var files = Map<FileId, Text>()
  for done, each in loaded {
    invariant every id, _ in files {
      any earlier in loaded[..done] { earlier.id == id }
    }

    file = each.scan.entry.file
    if files.get(each.id) is some(original) {
      fail bad_file(file, "it's the same file as {original}, so list only one of them")
    }

    files[each.id] = file
  }
}

// No two real scans have the same pixels. If a copy were listed under another strip, each mark on
// it would recur, and be blamed on the scanner. Scans with no marks, such as blanks, do no harm.
fn refuse_copies(loaded: [Loaded]) {
  // Each copy has its own border, so only one of them may show the marks.
  marked =
    Set.of(loaded.filter(each => not each.scan.marks.is_empty()).map(each => each.fingerprint))
  var files = Map<u64, Text>()
  for each in loaded {
    if not marked.has(each.fingerprint) { continue }
    file = each.scan.entry.file
    if files.get(each.fingerprint) is some(original) {
      fail bad_file(file, "it has the same pixels as {original}, so list only one of them")
    }

    files[each.fingerprint] = file
  }
}

// This goes by levels, so that a copy at another depth has the same one.
fn fingerprint(grid: Grid) -> u64 {
  var hash = xxh.Xxh64.new(seed: u64(grid.width))
  hash.add(Plane.of(grid, grid.whole()).levels)
  hash.digest()
}

fn load_scans(folder: Path, entries: [Entry], margins: Margins?) -> List<Loaded> {
  claim if succeeds {
    result.size == entries.size and every at, entry in entries { result[at].scan.entry == entry }
  }

  claim if succeeds {
    every each in result { each.scan.has_border(margins) }
  }

  cores.map(entries, entry => load_scan(folder, entry, margins))
}

fn load_scan(folder: Path, entry: Entry, margins: Margins?) -> Loaded {
  claim if succeeds {
    result.scan.entry == entry and result.scan.has_border(margins)
  }

  // Nothing but its own row, its own pixels and --border goes into a scan.
  claim if succeeds {
    any scan_file.parse(_) returned pixels { scan.examine(entry, pixels, margins) == result.scan }
  }

  path = folder.resolve_inside(entry.file) catch _ {
    fail bad_file(entry.file, "a scan has to be inside the folder")
  }

  (id, bytes) = read_file(path) catch e { fail bad_file(entry.file, "{e.reason}") }
  grid = scan_file.parse(bytes) catch e { fail bad_file(entry.file, e.message()) }
  examined = scan.examine(entry, grid, margins) else {
    culprit = if entry.border is none { "--border" } else { "its border in {list_name}" }
    fail bad_file(entry.file, "{culprit} leaves no picture")
  }

  Loaded { scan: examined, id, fingerprint: fingerprint(grid) }
}

fn read_file(path: Path) -> (FileId, List<u8>) {
  bytes = io.read(path)
  stat = io.stat(path) else fail io.error(path, :missing)
  (FileId { device: stat.device, inode: stat.inode }, bytes)
}

fn bad_file(name: Str, problem: Str) -> BadBatch { BadBatch { message: "{name}: {problem}" } }

// Whether the path was seen to lead to no file, or to one whose contents aren't a scan.
pub spec fn holds_no_scan(file: Path) -> Bool {
  (any io.stat(path) returned stat { identical(path, file) and stat?.kind != :file })
    or any io.read(path, _) returned contents {
      identical(path, file) and scan_file.parse(contents) fails
    }
}

pub data NotSaved { reason: Text }

// Replaces the file all at once, unless it's a scan or the batch's scans.csv.
pub fn save_apart(file: Path, text: Str, folder: Path, scans: [Scan]) {
  claim if succeeds { io.save returned _ }
  claim before io.save(path, _, _) {
    identical(path, file)
      and refuse_input(file, folder, list_name) returned _
      and every each in scans { refuse_input(file, folder, each.entry.file) returned _ }
  }

  refuse_input(file, folder, list_name)
  for each in scans { refuse_input(file, folder, each.entry.file) }
  has_scan = holds_scan(file) catch e { fail NotSaved { reason: "{e.reason}" } }
  if has_scan { fail NotSaved { reason: "it would replace a scan" } }
  io.save(file, text) catch e { fail NotSaved { reason: "{e.reason}" } }
}

// A pipe or a device isn't read, since that might never end.
fn holds_scan(file: Path) -> Bool {
  if io.stat(file)?.kind != :file { return false }
  contents = io.read(file)
  _ = scan_file.parse(contents) catch _ { return false }
  true
}

// This goes by the file itself, so no link or other spelling of its path gets past.
fn refuse_input(file: Path, folder: Path, name: Str) {
  claim if succeeds {
    any Path.resolve_inside(parent, child) returned path {
      identical(parent, folder) and child == name and io.is_same_file(file, path) returned false
    }
  }

  input = folder.resolve_inside(name) catch _ {
    fail NotSaved { reason: "{name} is no longer inside the folder" }
  }

  is_input = io.is_same_file(file, input) catch e { fail NotSaved { reason: "{e.reason}" } }
  if is_input {
    fail NotSaved { reason: "it would replace the batch's {name}" }
  }
}
