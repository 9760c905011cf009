// What a clerk types, as the terminal sends it.
import random
import /src/fence { Run }
import /src/limits
import /src/lot { Lot }

pub const up = "\x1b[A"
pub const down = "\x1b[B"
pub const home = "\x1b[H"
pub const page_up = "\x1b[5~"
pub const page_down = "\x1b[6~"
pub const left = "\x1b[D"
pub const escape = "\x1b"
pub const backspace = "\x7f"
pub const delete = "\x1b[3~"
pub const redraw = "\x0c"
pub const done = "\x13"
pub const ctrl_c = "\x03"

// Enters the village's limits, so that a counter stops using the samples. The figures equal theirs.
pub const our_limits = "v50\r6\r6\r25\r3'6\r4\r30\r2'6\r3\r10\r2'6\r3\r"

// These are our limits, except that the front yard's solid height is 3 feet.
pub const lower_front_yard = "v50\r6\r6\r25\r3\r4\r30\r2'6\r3\r10\r2'6\r3\r"

pub const elm_lot = "l100\r150\rs w\rs\r60\r12\r"
pub const along_the_street = "a0\r0\re\r100\r3'6\r0\r"
pub const up_the_east_side = "a\r\rn\r150\r6\r\r"

// This is solid and 3'6" high, which is just what the sample limits allow in a front yard.
pub const fence_at_the_limit = "l100\r150\rs\rnone{done}" + along_the_street

pub const elm = "rVillage Library\r12 Elm Street\r" + elm_lot + along_the_street
pub const oak = "rGrange Hall\r7 Oak Lane\r" + fence_at_the_limit
pub const ash = "rFire Station\r21 Ash Road\r" + fence_at_the_limit

// Edits the chosen run.
pub fn set_height(height: Str) -> Text { "e\r\r\r\r{height}{done}" }

pub fn choose_run(index: Int) -> Text { home + down.repeat(index) }

fn typed_inches(lengths: [Int]) -> Text { lengths.map(inches => "{inches}in\r").join("") }

pub fn typed_limits(village: limits.Limits) -> Text {
  var keys =
    "v{village.open_from}\r" + typed_inches([village.whole_lot.solid, village.whole_lot.open])
  for (size, heights) in [
    (village.front_yard_depth, village.front_yard),
    (village.street_corner_size, village.street_corner),
    (village.driveway_corner_size, village.driveway_corner),
  ] {
    keys.add(typed_inches([size, heights.solid, heights.open]))
  }

  keys
}

pub fn typed_lot(site: Lot) -> Text {
  streets = if site.streets.is_empty() {
    "none"
  } else {
    site.streets.map(side => side.name).join(" ")
  }

  keys = "l{typed_inches([site.width, site.depth])}{streets}\r"
  drive = site.driveway else return "{keys}none{done}"
  "{keys}{drive.side.name}\r{typed_inches([drive.offset, drive.width])}"
}

pub fn typed_run(run: Run) -> Text {
  "{typed_inches([run.east, run.north])}{run.bearing}\r"
    + "{typed_inches([run.length, run.height])}{run.openness}\r"
}

pub fn any_of(edit rng: random.Rng, choices: [Text]) -> Text { choices[rng.below(choices.size)] }
