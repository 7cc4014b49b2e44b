import cli
import io
import system
import ./batch
import ./border
import ./report

// Says which negatives are worth scanning again.
//
// FOLDER holds the scans, as gray PGM files or grids of numbers, and scans.csv, which lists them
// under the columns file, strip, frame, slot and session.
data Options {
  folder: cli.File,
  border: border.Margins?,  // the film border, as N or LEFT,TOP,RIGHT,BOTTOM, in place of a guess
}

Options is cli.Cli { folder as "FOLDER", border as "--border PIXELS" }

fn main() -> u8 {
  options = cli.read<Options>("rescan") catch e { return cli.report(e) }
  scans = batch.load(options.folder.path(), options.border) catch e {
    return io.report(1, "rescan: {system.unquoted_line(e.message)}")
  }

  text = report.scan_table(scans)
  io.with_stdout(add => add(text)) catch e { return io.report(3, "rescan: output was lost: {e}") }
  0
}
