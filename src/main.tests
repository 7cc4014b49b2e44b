// These tests run the real main on a simulated machine.
import server/scenarios { CommandResult, run_command, write_file }
import ./drawing { add_grain, area, blank, paint, pgm }
import ./grid { Grid }

const header = "file,strip,frame,slot,session\n"

// A picture of 100 x 60 inside a black border. Each seed gives other grain.
fn photo(seed: Int) -> Grid {
  var grid = blank(120, 80, 0)
  paint(edit grid, area(10, 10, 100, 60), 120)
  add_grain(edit grid, 4, seed)
  grid
}

fn with_batch(rows: Str, scans: [(Str, Grid)], scene: fn()) {
  scenarios.run(main, autostart: false, files: [("batch/scans.csv", header + rows)], () => {
    for (name, grid) in scans { write_file("batch/{name}", pgm(grid)) }
    scene()
  })
}

fn refusal(message: Str) -> CommandResult {
  CommandResult { exit_code: 1, stderr: "rescan: {message}\n" }
}

test "each scan's clipped pixels are counted inside its border" with scenarios {
  var harsh = photo(1)
  paint(edit harsh, area(10, 10, 40, 30), 0)
  paint(edit harsh, area(60, 30, 25, 20), 255)
  with_batch("b,A,2,2,2\na,A,1,1,1", [("a", harsh), ("b", photo(2))], () => {
    expect run_command("batch").stdout.ends_with("""
      File  Strip  Frame  Slot  Session  Border       Pixels  Black  White
      a     A      1      1     1        10,10,10,10   6,000  1,200    500
      b     A      2      2     2        10,10,10,10   6,000      0      0

      """)
    expect run_command("batch --border 9,10,10,20").stdout.ends_with("""
      a     A      1      1     1        9,10,10,20   5,050  1,250    500
      b     A      2      2     2        9,10,10,20   5,050     50      0

      """)
  })
}

test "a batch that can't be read gives no report" with scenarios {
  with_batch("a,A,1,1,1", [], () => {
    expect run_command("other") == refusal("other/scans.csv: no such file or folder")
    expect run_command("batch") == refusal("a: no such file or folder")
    write_file("batch/a", "P2 2 2 255 1 2 3")
    expect run_command("batch")
      == refusal("a: it doesn't hold the 2 x 2 values that its header gives")
    write_file("batch/a", pgm(photo(1)))
    expect run_command("batch --border 40") == refusal("a: --border leaves no picture")
    write_file("batch/scans.csv", header + "../a,A,1,1,1")
    expect run_command("batch") == refusal("../a: a scan has to be inside the folder")
    write_file("batch/scans.csv", header + "a,A,1,,1")
    expect run_command("batch") == refusal("scans.csv: line 2: the slot is blank")
  })
}

test "a wrong option is refused" with scenarios {
  with_batch("a,A,1,1,1", [("a", photo(1))], () => {
    expect run_command(each("", "batch --border 1,2", "batch --border -1")).exit_code == 2
  })
}
