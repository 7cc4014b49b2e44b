// The saved list: what's in it, and that saving it harms no file.
import file_details
import server/scenarios { CommandResult, read_file, read_file_bytes, run_command, write_file }
import ../drawing { area, pgm }
import ../main { header, refusal, with_batch }
import ../photos { dust_at, framed, glare, small, small_glare, small_shadow }

const saved_header = "strip,frame,slot,file,reasons\n"

const old_list =
  saved_header + "A,1,1,a.txt,highlights\nB,1,1,b.txt,highlights\nC,1,1,c.txt,shadows\n"

fn with_clean_batch(scene: fn()) {
  scans = [("a.txt", small.photo(1)), ("b.txt", small.photo(2))]
  with_batch("a.txt,A,1,1,1\nb.txt,B,1,1,1\n", scans, scene)
}

fn not_saved(message: Str) -> CommandResult {
  CommandResult { exit_code: 3, stderr: "rescan: can't save {message}\n" }
}

fn with_list_to_replace(scene: fn()) {
  scans = [("a.txt", small.photo(1, [small_glare])), ("b.txt", small.photo(2))]
  with_batch("a.txt,A,1,1,1\nb.txt,B,1,1,1\n", scans, () => {
    write_file("batch/todo.csv", old_list)
    scene()
  })
}

test "the saved list has the report's negatives, in its order" with scenarios {
  rows = "b1.txt,\"Box 1, B\",1,1,1\na10.txt,A,10,1,1\na2.txt,A,2,1,2\na2-again.txt,A,2,2,3\n"
  scans = [
    ("b1.txt", small.photo(1, [dust_at(19, 13)])),
    ("a10.txt", small.photo(2, [dust_at(19, 13), small_shadow, (area(34, 0, 6, 5), 255)])),
    ("a2.txt", small.photo(3, [small_glare])),
    ("a2-again.txt", small.photo(4, [small_shadow])),
  ]
  command = each("batch --border 0 --save todo.csv", "--save todo.csv --border 0 batch")
  with_batch(rows, scans, () => {
    expect run_command(command) == CommandResult {
      stdout: """
        Checked 4 scans of 3 negatives on 2 strips. Rescan 3.

        Worth rescanning
          Strip A, frame 2 (a2-again.txt)
            shadows cut off: 36 of 1,200 pixels (3.00%)
          Strip A, frame 10 (a10.txt)
            scanner dirt #1
            shadows cut off: 36 of 1,200 pixels (3.00%)
            highlights cut off: 30 of 1,200 pixels (2.50%)
          Strip Box 1, B, frame 1 (b1.txt)
            scanner dirt #1

        Dirt on the scanner
          #1 in slot 1: a light speck of 3 x 3 pixels at x 19, y 13, on strips A, Box 1, B
            first appeared in session 1 (b1.txt), the slot's first scan of that size
            not seen after session 1 (a10.txt)

        Not judged
          Slot 2 has scans of 40 x 30 pixels from just one strip. Finding dirt there takes two.

        """,
    }

    expect read_file("todo.csv") == """
      strip,frame,slot,file,reasons
      A,2,2,a2-again.txt,shadows
      A,10,1,a10.txt,dirt shadows highlights
      "Box 1, B",1,1,b1.txt,dirt

      """
  })
}

test "with nothing to rescan, the saved list has only its first line" with scenarios {
  with_clean_batch(() => {
    expect run_command("batch --save todo.csv") == CommandResult {
      stdout: "Checked 2 scans of 2 negatives on 2 strips. Nothing to rescan.\n",
    }

    expect read_file("todo.csv") == saved_header
  })
}

test "a list beside the scans is replaced, and takes nothing from other headings" with scenarios {
  rows = "a.txt,A,1,1,1\nb.txt,B,1,1,1\nc.txt,C,1,1,1\na2.txt,A,1,1,2\nb2.txt,B,1,2,2\n"
  scans = [
    ("a.txt", small.photo(1, [small_glare])),
    ("b.txt", small.photo(2, [small_glare])),
    ("c.txt", small.photo(3, [small_shadow])),
    ("a2.txt", small.photo(4)),
    ("b2.txt", small.photo(5)),
  ]
  with_batch(rows, scans, () => {
    write_file("batch/todo.csv", old_list)
    expect run_command("batch --border 0 --save batch/todo.csv") == CommandResult {
      stdout: """
        Checked 5 scans of 3 negatives on 3 strips. Rescan 1. Check 1 by eye.

        Worth rescanning
          Strip C, frame 1 (c.txt)
            shadows cut off: 36 of 1,200 pixels (3.00%)

        Check these by eye
          Strip B, frame 1: b2.txt couldn't be checked for dirt

        Already scanned well
          Strip A, frame 1: keep a2.txt

        Not judged
          Slot 2 has scans of 40 x 30 pixels from just one strip. Finding dirt there takes two.

        """,
    }

    expect read_file("batch/todo.csv") == saved_header + "C,1,1,c.txt,shadows\n"
  })
}

test "saved names have the report's spelling, and not their own row's" with scenarios {
  scans = ["a", "b"].map(name => (name, framed.photo(1, [glare])))
  with_batch("a,Roll 7,3A,Left,1\nb, roll 07 ,03a,LEFT,2", scans, () => {
    expect run_command("batch --save todo.csv").stdout.contains("Strip Roll 7, frame 3A (b)\n")
    expect read_file("todo.csv") == saved_header + "Roll 7,3A,Left,b,highlights\n"
  })
}

test "a list that can't be saved gives no report" with scenarios {
  with_clean_batch(() => {
    expect run_command("batch --save lists/todo.csv")
      == not_saved("lists/todo.csv: no such file or folder")
    expect run_command("batch --save batch") == not_saved("batch: it's a folder")
  })
}

test "the list is never saved over a scan, or over scans.csv" with scenarios {
  name = each("a.txt", "b.txt", "scans.csv")
  path = each("batch/", "./batch//", "batch/../batch/") + name
  with_clean_batch(() => {
    before = read_file_bytes("batch/{name}")
    expect run_command("batch --save {path}")
      == not_saved("{path}: it would replace the batch's {name}")
    expect read_file_bytes("batch/{name}") == before
  })
}

test "the list is never saved over a scan that isn't listed yet" with scenarios {
  with_clean_batch(() => {
    write_file("batch/new/scans.csv", header + "spare.pgm,C,1,1,2\nd.txt,D,1,1,2\n")
    write_file("batch/new/spare.pgm", pgm(small.photo(3)))
    write_file("batch/new/d.txt", pgm(small.photo(4)))
    expect run_command("batch --save batch/new/spare.pgm")
      == not_saved("batch/new/spare.pgm: it would replace a scan")
    expect run_command("batch/new") == CommandResult {
      stdout: "Checked 2 scans of 2 negatives on 2 strips. Nothing to rescan.\n",
    }
  })
}

type Format = bare | with_commas | plain | binary | deep

fn in_format(values: [u8; 6], format: Format) -> List<u8> {
  rows = values.chunks(3).map(row => row.map(value => "{value}").join(" ") + "\n").join("")
  match format {
    :bare => concat([rows])
    :with_commas => concat(["\u{feff}", rows.replace(" ", ",")])
    :plain => concat(["# scanner\nP2 3 2 255\n", rows])
    :binary => concat(["P5 3 2 255\n", values])
    :deep => concat(["P5 3 2 65535\n", values, values])
  }
}

test "a file is replaced only if it wouldn't be read as a scan, whatever its name" (
  values: [u8; 6],
  format: Format,
  cut_at: u8?,
  is_beside_scans: Bool,
) with scenarios {
  whole = in_format(values, format)
  contents = whole.first_items(cut_at else whole.size)
  path = if is_beside_scans { "batch/todo.csv" } else { "todo.csv" }
  with_clean_batch(() => {
    write_file("trial/scans.csv", header + "it,A,1,1,1")
    write_file("trial/it", contents)
    is_scan = run_command("trial").exit_code == 0

    write_file(path, contents)
    outcome = run_command("batch --save {path}")
    if is_scan {
      expect outcome == not_saved("{path}: it would replace a scan")
      expect read_file_bytes(path) == contents
    } else {
      expect outcome.exit_code == 0 and read_file(path) == saved_header
    }
  })
}

test "a file that can't be read isn't replaced, since it may be a scan" with scenarios {
  with_clean_batch(() => {
    write_file("todo.csv", old_list)
    file_details.chmod("todo.csv", 0o200)
    expect run_command("batch --save todo.csv") == not_saved("todo.csv: access is denied")
    expect read_file("todo.csv") == old_list
  })
}

test "a batch that can't be read leaves the saved list as it was" with scenarios {
  with_batch("a.txt,A,1,1,1\nb.txt,B,1,1,1\n", [("a.txt", small.photo(1))], () => {
    write_file("todo.csv", old_list)
    expect run_command("batch --save {each("todo.csv", "new.csv")}")
      == refusal("b.txt: no such file or folder")
    expect read_file("todo.csv") == old_list and read_file("new.csv") is none
  })
}

test "a full or failing disk leaves the old list, and gives no report" with scenarios {
  fault: scenarios.DiskFault = each(:full, :error)
  with_list_to_replace(() => {
    scenarios.set_disk_fault(fault)
    outcome = run_command("batch --save batch/todo.csv")
    expect outcome.exit_code == 3 and outcome.stdout == ""
    expect outcome.stderr.starts_with("rescan: can't save batch/todo.csv: ")
    expect read_file("batch/todo.csv") == old_list
  })
}

test "a kill, a power cut or a disk error never leaves half a list" with scenarios {
  with_list_to_replace(() => {
    scenarios.check_all_or_nothing("batch --save {each("batch/todo.csv", "new.csv")}")
  })
}

test "two runs that save at once leave one whole list" with scenarios {
  with_list_to_replace(() => {
    scenarios.check_concurrent(
      "batch --save batch/todo.csv",
      "batch --clip-limit 50 --save batch/todo.csv",
    )
  })
}

test "--save needs a file" with scenarios {
  with_clean_batch(() => {
    outcome = run_command(each("batch --save", "batch --save --counts", "batch --save="))
    expect outcome.exit_code == 2 and outcome.stdout == "" and outcome.stderr.contains("--save")
  })
}
