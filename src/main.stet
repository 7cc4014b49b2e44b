import cli
import io
import system
import ./batch
import ./border
import ./clipping
import ./report
import ./rescan_csv

// Says which negatives are worth scanning again.
//
// FOLDER holds the scans, as gray PGM files or grids of numbers, and scans.csv, which lists them
// under the columns file, strip, frame, slot and session. An optional column, border, gives one
// scan's border in the forms of --border, and outranks it.
//
// Scans of one slot are compared for dirt if they have one size. To compare crops that differ,
// place them with the optional columns glass_x and glass_y, which give a scan's top left corner on
// the glass in its own pixels (0 to 1000000), and dpi (1 to 100000). Placed scans of one slot and
// dpi are compared with one another, whatever their sizes. Corners are taken on trust.
//
// --save writes a row for each negative under "Worth rescanning", with the columns strip, frame,
// slot, file and reasons. It replaces FILE without asking, unless that's scans.csv or any scan,
// listed or not. FILE is relative to where you run the command, and its folder has to exist.
data Options {
  folder: cli.File,
  border: border.Margins?,  // the film border, as N or LEFT,TOP,RIGHT,BOTTOM, in place of a guess
  // the percentage of a picture that may be pure black, or pure white
  clip_limit: clipping.Limit = 1,
  tolerance: u16 = 3,  // how many pixels a piece of dirt may move from where it was first seen
  counts: Bool,        // also list each scan's border and clipped pixels
  save: cli.File?,     // also save the negatives to rescan in FILE, as CSV
}

Options is cli.Cli {
  folder as "FOLDER",
  border as "--border PIXELS",
  clip_limit as "--clip-limit PERCENT",
  tolerance as "--tolerance PIXELS",
  save as "--save FILE"
}

fn main() -> u8 {
  claim never uses files except [files.read, io.save]

  // All that's written is the list for the batch that was loaded, in the file that --save names.
  claim before io.save(path, list, _) {
    last cli.read<Options>(_, _, _, _, _) returned options
      and options.save is some(file)
      and identical(path, file.path())
      and last batch.load returned scans
      and list
        == rescan_csv.write(
          report.write(scans, options.tolerance, options.clip_limit).rescans
        ).bytes
  }

  // No scan is ever replaced, whether or not it's listed.
  claim before io.save(path, _, _) { batch.holds_no_scan(path) }

  // It's only saved by way of the check on the files that were loaded.
  claim never uses io.save except [batch.save_apart]
  claim before batch.save_apart(_, _, folder, scans) {
    last batch.load(loaded_from, _) returned loaded
      and identical(folder, loaded_from)
      and scans == loaded
  }

  // With --save, there's no report unless the list has been saved.
  claim before io.with_stdout(_) {
    last cli.read<Options>(_, _, _, _, _) returned options
      and (options.save is none or io.save returned _)
  }

  // Unless it was asked for help, or the options were wrong, it goes on to load the scans.
  claim cli.read<Options>(_, _, _, _, _) called
  claim after cli.read<Options>(_, _, _, _, _) returned _ { batch.load called }

  // What's printed is the report on the scans that were loaded, with the options that were given.
  claim result != 0
    or batch.load never called
    or (last cli.read<Options>(_, _, _, _, _) returned options
      and last batch.load(folder, margins) returned scans
      and identical(folder, options.folder.path())
      and margins == options.border
      and io.printed() is some(out)
      and out
        == report.write(scans, options.tolerance, options.clip_limit).text.bytes
          + if options.counts { "\n".bytes + report.scan_table(scans).bytes } else { [] })

  options = cli.read<Options>("rescan") catch e { return cli.report(e) }
  scans = batch.load(options.folder.path(), options.border) catch e {
    return io.report(1, "rescan: {system.unquoted_line(e.message)}")
  }

  written = report.write(scans, options.tolerance, options.clip_limit)
  if options.save is some(file) {
    list = rescan_csv.write(written.rescans)
    batch.save_apart(file.path(), list, options.folder.path(), scans) catch e {
      problem = "can't save {file.text()}: {e.reason}"
      return io.report(3, "rescan: {system.unquoted_line(problem)}")
    }
  }

  var text = written.text
  if options.counts { text += "\n" + report.scan_table(scans) }
  io.with_stdout(add => add(text)) catch e { return io.report(3, "rescan: output was lost: {e}") }
  0
}
