// Reads a folder of scans. No other module uses files.
import cores
import io
import ./border { Margins }
import ./scan { Scan }
import ./scan_file
import ./scan_list { Entry }

const list_name = "scans.csv"

pub data BadBatch { message: Text }

// Returns the scans in the order of scanning. If one can't be read, the whole batch fails, since
// leaving it out could change what's said of the others.
pub fn load(folder: Path, margins: Margins?) -> List<Scan> {
  list = io.read_text("{folder}/{list_name}") catch e { fail BadBatch { message: e.unquoted() } }
  entries = scan_list.parse(list) catch e { fail bad_file(list_name, e.message()) }
  cores.map(entries, entry => load_scan(folder, entry, margins))
}

fn load_scan(folder: Path, entry: Entry, margins: Margins?) -> Scan {
  path = folder.resolve_inside(entry.file) catch _ {
    fail bad_file(entry.file, "a scan has to be inside the folder")
  }

  bytes = io.read(path) catch e { fail bad_file(entry.file, "{e.reason}") }
  grid = scan_file.parse(bytes) catch e { fail bad_file(entry.file, e.message()) }
  scan.examine(entry, grid, margins) else fail bad_file(entry.file, "--border leaves no picture")
}

fn bad_file(name: Str, problem: Str) -> BadBatch { BadBatch { message: "{name}: {problem}" } }
