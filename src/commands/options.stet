// The command line. The comments on its types and fields are the text of --help.
part of main

// Stores scanned forms as just what was written or stamped on them.
type Command =
  | encode(scans: Files, Encoding)       // store each scan NAME.pbm as NAME.marks
  | identify(scans: Files, Identifying)  // say which blank encode would choose for each scan
  | decode(pages: Files, Decoding)       // rebuild each NAME.marks as NAME.pbm
  | sample(Sampling)                     // make up some blanks and scans to try

type Files = List<cli.File> where it.size > 0

const default_tolerance = 2

data Encoding {
  blanks: cli.File,  // the folder that has NAME.pbm and NAME.boxes for each blank
  out: cli.File,     // the folder for the stored pages
  // how many pixels from the print noise may be; 0 loses nothing
  tolerance: Tolerance = default_tolerance,
  done: cli.File?,  // the folder to move each scan into, once its page is stored
}

data Identifying {
  blanks: cli.File,  // the folder that has NAME.pbm and NAME.boxes for each blank
}

data Decoding {
  blanks: cli.File,  // the folder that has the blanks
  out: cli.File,     // the folder for the rebuilt pages
  upright: Bool,     // turn each form the right way up
}

data Sampling {
  out: cli.File,        // the folder to make blanks/ and scans/ in
  forms: Count = 4,     // how many different forms
  pages: Count = 6,     // how many scans
  dpi: Dpi = 300,       // dots per inch
  turn: Degrees = 0,    // how far the scans are turned clockwise
  size: Percent = 100,  // how large the scanned pages were printed, in percent
}

type Count = Int where it >= 1, "has to be at least 1"
type Dpi = Int where 100 <= it <= 600 and it % 100 == 0, "has to be 100, 200, 300, 400, 500 or 600"
type Degrees = Int where it is 0 | 90 | 180 | 270, "has to be 0, 90, 180 or 270"
type Percent = Int where 90 <= it <= 105, "has to be from 90 to 105"

Command is cli.Cli

Encoding is cli.Cli {
  blanks as "-b --blanks DIR",
  out as "-o --out DIR",
  tolerance as "-t --tolerance PIXELS",
  done as "--done DIR"
}

Identifying is cli.Cli { blanks as "-b --blanks DIR" }
Decoding is cli.Cli { blanks as "-b --blanks DIR", out as "-o --out DIR" }
Sampling is cli.Cli { out as "-o --out DIR" }
