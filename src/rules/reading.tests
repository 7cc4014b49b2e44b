// Reading a batch: what's refused, and that one scan never passes for two.
import file_details
import io
import server/scenarios { CommandResult, run_command, write_file }
import ../drawing { blank, pgm }
import ../main { border_header, glass_header, header, refusal, with_batch, with_list }
import ../model
import ../photos { dust, framed, pinhole, small, small_dust, small_glare }

test "a batch that can't be read gives no report" with scenarios {
  with_batch("a,A,1,1,1", [], () => {
    expect run_command("other") == refusal("other/scans.csv: no such file or folder")
    expect run_command("batch") == refusal("a: no such file or folder")
    write_file("batch/a", "P2 2 2 255 1 2 3")
    expect run_command("batch")
      == refusal("a: it doesn't hold the 2 x 2 values that its header gives")
    write_file("batch/a", pgm(framed.photo(1)))
    expect run_command("batch --border 40") == refusal("a: --border leaves no picture")
    write_file("batch/scans.csv", header + "../a,A,1,1,1")
    expect run_command("batch") == refusal("../a: a scan has to be inside the folder")
    write_file("batch/scans.csv", header + "a,A,1,,1")
    expect run_command("batch") == refusal("scans.csv: line 2: the slot is blank")
  })
}

test "a placed scan with a bad cell gives no report" with scenarios {
  (cells, need) = each(
    ("100,,2400", "a glass_y that's a whole number from 0 to 1000000"),
    ("100,200,0", "a dpi that's a whole number from 1 to 100000"),
  )
  scans = [("a.txt", small.photo(1)), ("b.txt", small.photo(2))]
  with_list(glass_header + "a.txt,A,1,1,1,100,200,2400\nb.txt,B,1,1,1,{cells}\n", scans, () => {
    expect run_command("batch") == refusal("scans.csv: line 3: a placed scan needs {need}")
  })
}

test "a rescan that's listed with a leading zero isn't another strip" with scenarios {
  scans = [("a", framed.photo(1, [pinhole])), ("b", framed.photo(2, [pinhole]))]
  with_batch("a,Roll 7,3A,1,1\nb,Roll 07,03A,1,2", scans, () => {
    expect run_command("batch").stdout
      .starts_with("Checked 2 scans of 1 negative on 1 strip. Nothing to rescan.\n")
  })
}

test "a rescan that's listed in another case is no evidence for its own speck" with scenarios {
  scans = [("a.txt", small.photo(1, [small_dust])), ("a2.txt", small.photo(2, [small_dust]))]
  with_batch("a.txt,Roll 7,3A,1,1\na2.txt,roll 07,03a,1,2\n", scans, () => {
    expect run_command("batch") == CommandResult {
      stdout: """
        Checked 2 scans of 1 negative on 1 strip. Nothing to rescan.

        Not judged
          2 marks can't be traced to the scanner, and may be on the film or part of a picture.
          Slot 1 has scans of 40 x 30 pixels from just one strip. Finding dirt there takes two.

        """,
    }
  })
}

test "a name that's listed twice is refused by its line" with scenarios {
  with_batch("a.txt,A,1,1,1\na.txt,B,1,1,2\n", [("a.txt", small.photo(1))], () => {
    expect run_command("batch") == refusal("scans.csv: line 3: a.txt is listed twice")
  })
}

test "a copy of a scan can't pass for another strip" with scenarios {
  original = framed.photo(1, [dust])
  with_batch("a,A,1,1,1\nb,B,1,1,1", [("a", original)], () => {
    write_file("batch/b", "P2 120 80 255 " + original.values.map(value => "{value}").join(" "))
    expect run_command("batch")
      == refusal("b: it has the same pixels as a, so list only one of them")

    for name in ["a", "b"] { write_file("batch/{name}", pgm(blank(120, 80, 128))) }
    expect run_command("batch").stdout
      == "Checked 2 scans of 2 negatives on 2 strips. Nothing to rescan.\n"
  })
}

test "a copy is still refused if its border hides its marks" with scenarios {
  original = framed.photo(1, [dust])
  rows = each("a,A,1,1,1,\nb,B,1,1,1,30", "a,A,1,1,1,30\nb,B,1,1,1,")
  with_list(border_header + rows, [("a", original), ("b", original)], () => {
    expect run_command("batch")
      == refusal("b: it has the same pixels as a, so list only one of them")
  })
}

test "an unmarked scan can't be checked against itself by another path" with scenarios {
  scans = [("a.txt", small.photo(1, [small_glare])), ("a2.txt", small.photo(2))]
  with_batch("a.txt,A,1,1,1\na2.txt,A,1,1,2\n./a2.txt,B,1,1,2\n", scans, () => {
    expect run_command("batch")
      == refusal("./a2.txt: it's the same file as a2.txt, so list only one of them")
  })
}

test "a scan's 16-bit file can't pass for another strip" with scenarios {
  original = small.photo(1, [small_dust])
  with_batch("a.txt,A,1,1,1\ndeep.pgm,B,1,1,1\n", [("a.txt", original)], () => {
    values = original.values.map(value => "{257 * value + value % 200 - 100}")
    write_file("batch/deep.pgm", "P2 40 30 65535 " + values.join(" "))
    expect run_command("batch")
      == refusal("deep.pgm: it has the same pixels as a.txt, so list only one of them")
  })
}

// The ways to name the file batch/N. A path with .. in it is always refused.
table Route   | prefix: Str {
  direct      | ""
  dotted      | "./"
  doubled     | ".//"
  soft_link   | "sub/soft"
  hard_link   | "sub/hard"
  folder_link | "alias/hard"
}

data Listing { file: model.Few, route: Route }
type Listings = List<Listing> where 1 <= it.size <= 4

test "a batch is refused just if it lists a file twice, by any path or link" (
  listings: Listings,
  are_copies: Bool,
) with scenarios {
  names = listings.map(listing => "{listing.route.prefix}{listing.file}")
  rows = List.filled_by(names.size, at => "{names[at]},{at},1,1,1\n").join("")
  with_batch(rows, [], () => {
    io.make_folders("batch/sub")
    file_details.make_symlink("sub", "batch/alias")
    top = io.Folder.open_to_edit("batch")
    for file in 0..3 {
      write_file("batch/{file}", pgm(small.photo(if are_copies { 0 } else { file })))
      file_details.make_symlink_below(top, "sub/soft{file}", "../{file}")
      file_details.make_hard_link("batch/{file}", "batch/sub/hard{file}")
    }

    outcome = run_command("batch")
    repeats = names.filter(name => names.count(other => other.ends_with(name.last_bytes(1))) > 1)
    if repeats.is_empty() {
      expect outcome.exit_code == 0
    } else {
      expect outcome.exit_code == 1 and outcome.stdout == ""
      expect repeats.any(name => outcome.stderr.contains(" {name}"))
    }
  })
}

type White = Int where 255 <= it <= 65535

// The lowest value that's nearer to a level than to the one below, in a file with this white.
fn lowest_value(level: Int, white: White) -> Int { ((2 * level - 1) * white).ceil_div(510) }

test "files of any depths are copies just if all their pixels round to the same levels" (
  whites: [White; 2],
  odd_pixel: u16?,
) with scenarios {
  levels = small.photo(1, [small_dust]).values
  var low = levels.map(level => lowest_value(level, whites[0]))
  high = levels.map(level => lowest_value(level + 1, whites[1]) - 1)
  if odd_pixel is some(at) { low[at % low.size] -= 1 }
  with_batch("a,A,1,1,1\nb,B,1,1,1", [], () => {
    for (name, white, values) in [("a", whites[0], low), ("b", whites[1], high)] {
      write_file("batch/{name}", "P2 40 30 {white} " + values.map(value => "{value}").join(" "))
    }

    if odd_pixel is none {
      expect run_command("batch")
        == refusal("b: it has the same pixels as a, so list only one of them")
    } else {
      expect run_command("batch").exit_code == 0
    }
  })
}
