// Typing into a dialog's boxes, and the answers that are refused.
import system { FakeDisk, FakeEnv }
import /src/fence { Run }
import /src/limits
import /src/lot { Driveway, Lot }
import /src/model { Job }
import /src/office
import ./helpers/clerk { Counter, counter_with_elm, screen_after }
import ./helpers/reading { boxes, no_variance, rows }
import ./helpers/typing {
  along_the_street, backspace, delete, done, elm, elm_lot, escape, left, page_down, redraw,
  set_height, up, up_the_east_side,
}

with Env = FakeEnv.new(), Fs, Disk, FileInfo, FileControl = FakeDisk.new()

const needs_unit = `Type 42" for inches or 42' for feet.`

test "the lot is entered a box at a time" {
  expect screen_after([""]).contains("press l")
  screen = screen_after([elm_lot])
  expect screen.contains("Lot: 100' by 150'   Streets: south, west")
  expect screen.contains("12' wide on the south side, 60' from the west lot line")
}

test "each figure is in the box whose label asks for it" {
  var counter = Counter.start()
  counter.enter(Job {
    site: Lot {
      width: 1200,
      depth: 1800,
      streets: [:south, :west],
      driveway: Driveway { side: :west, offset: 720, width: 144 },
    },
    village: limits.Limits {
      ..limits.sample,
      whole_lot: limits.Heights { solid: 72, open: 84 },
      driveway_corner: limits.Heights { solid: 12, open: 24 },
    },
    runs: [Run { east: 12, north: 24, bearing: 90, length: 36, height: 48, openness: 5 }],
  })

  expect boxes(counter.press("l")).join("\n").contains("""
    Width, west to east 100'
    Depth, south to north 150'
    Street sides south, west
    Driveway side west
    Driveway starts at 60'
    Driveway width 12'
    """)
  _ = counter.press(escape)
  expect boxes(counter.press("e")).join("\n").contains("""
    Start, from west lot line 1'
    Start, from south lot line 2'
    Heading E
    Length 3'
    Height 4'
    Openness, % 5%
    """)
  _ = counter.press(escape)
  expect boxes(counter.press("v")).join("\n").contains("""
    Counts as open from, % 50%
    Whole lot: solid height 6'
    open height 7'
    Front yard: depth 25'
    solid height 3'6"
    open height 4'
    Street corner: size 30'
    solid height 2'6"
    open height 3'
    Driveway corner: size 10'
    solid height 1'
    open height 2'
    """)
}

test "Esc leaves the lot as it was" {
  expect screen_after([elm_lot, "l90\r", escape]).contains("Lot: 100' by")
}

test "a letter that's typed in a dialog isn't a command" {
  var counter = Counter.start()
  _ = counter.press("lq")
  expect not counter.session.has_quit()
}

test "typing replaces an answer, unless the clerk has begun to edit it" {
  expect screen_after([elm_lot, "l90{done}"]).contains("Lot: 90' by")
  expect screen_after([elm_lot, "l90\r{up}80{done}"]).contains("Lot: 80' by")
  expect screen_after([elm_lot, "l{left}{backspace}5{done}"]).contains("Lot: 105' by")
}

test "a height that's typed after a key that does nothing isn't added to the old one" {
  var counter = Counter.start()
  _ = counter.press(elm_lot + "a50\r100\re\r20\r6\r0\r")
  screen = counter.press(set_height(each(delete, page_down, redraw) + "4"))
  expect counter.height() == 48
  expect screen.contains(no_variance)
}

test "a word that's typed as an answer means the same in either case" {
  keys = "l100ft\r1800in\rsouth, w\rnone{done}a0\r0\rnortheast\r9ft 6in\r4\r0\ra\r\rnw\r2{done}"
  expect screen_after([keys]).contains("Run 2:")
  expect screen_after([keys.upper_ascii()]) == screen_after([keys])
}

test "a mistake keeps the dialog open, at the box to correct" {
  var counter = Counter.start()
  expect counter.press("l100\r150.1\rs\rnone{done}").contains("isn't a whole number of inches")
  expect counter.session.focused_name() == "lot_depth" and counter.state.proposal is none
  expect not counter.press("150").contains("whole number")
  expect counter.press(done).contains("Lot: 100' by 150'")
}

test "an answer that's refused is typed over, even if its box had the focus already" {
  expect screen_after([elm_lot, "l9x{done}", "90{done}"]).contains("Lot: 90' by")
}

test "a run can't leave the lot, and the lot can't shrink away from a run" {
  expect screen_after([elm_lot, "a0\r0\re\r101\r4\r0\r"]).contains("would leave the lot")
  expect screen_after([elm_lot, along_the_street, "l99{done}"])
    .contains("Run 1 would be off the lot")
}

test "a depth that leaves a run off the lot can be typed over" {
  screen = screen_after([elm_lot, along_the_street, up_the_east_side, "l\r15{done}", "160{done}"])
  expect screen.contains("Lot: 100' by 160'")
}

test "a lot that's inches over the longest length is refused" {
  expect screen_after(["l99999'11\r150\rs\rnone{done}"]).contains("more than 99,999 feet")
}

test "a pasted name can't put control characters or extra lines in the application" {
  var counter = Counter.start()
  expect counter.press("r\x1b[200~Ann\x07\x1b[2J\nLee\x1b[201~{done}").contains("can't be printed")
  expect not counter.state.applicant.name.chars.any(char => char.is_unsafe_to_print())
}

test "a run's height needs a unit if it's over 12" {
  var counter = counter_with_elm()
  for typed in ["42", "13", "12.5"] {
    screen = counter.press(set_height(typed))
    expect counter.height() == 42 and screen.contains(needs_unit)
    expect counter.session.focused_name() == "run_height"
    _ = counter.press(escape)
  }

  for (typed, excess) in [("12", `9'6"`), ("12'6", "10'"), ("13'", `10'6"`)] {
    expect rows(counter.press(set_height(typed))).has("0' 30' 30' 2'6\" {excess} street corner")
  }

  _ = counter.press("e{done}")
  expect counter.state.mode is :browsing and counter.height() == 13 * 12
}

test "limits that are copied in inches are refused until they have their unit" {
  var counter = Counter.start()
  screen = counter.press("v50\r72\r72\r25\r42\r48\r30\r30\r36\r10\r30\r36\r")
  expect office.load_limits() is none and screen.contains(needs_unit)
  expect counter.session.focused_name() == "whole_lot_solid"

  _ = counter.press(escape)
  _ = counter.press(`v50,72",72 in,25,42",48",30,30",36",10,30",36",`.replace(",", "\r"))
  expect office.load_limits() == limits.sample
  result = counter.press(elm + set_height("8"))
  expect result.contains("6 stretches, 100' in all")
  expect rows(result).has(`0' 30' 30' 2'6" 5'6" street corner`)
}

test "just the nine heights' boxes need a unit, and any unit will do" {
  set_time_limit(120s)
  var before = counter_with_elm()

  // On this lot, there's room for 84' in any one box.
  _ = before.press("l200{done}e\r\r\r5{done}l\r\r\r\r1\r1\r" + each("l", "e", "v"))
  :filling(_, answers) = before.state.mode else panic("a dialog is open")
  files = copy Fs.files
  for at, box in answers.entries {
    if not box.text.contains("'") { continue }
    for unit in ["", ".0 ", "'", `"`, " FT", "In"] {
      Fs.files = files
      var counter = copy before
      screen = counter.press("\r".repeat(at) + "84{unit}{done}")
      is_refused = box.field.label.lower_ascii().ends_with("height") and unit is "" | ".0 "
      expect screen.contains(needs_unit) == is_refused
      expect (counter.state.mode is :browsing) == not is_refused
      if is_refused { expect counter.session.focused_name() == box.field.name }
    }
  }
}

test "heights over 12' that were saved keep their figures" {
  var counter = counter_with_elm()
  _ = counter.press("v\r42'{done}" + set_height("30'") + "s")
  counter = Counter.start()
  expect counter.press("o\rv{done}e{done}s").contains("Already saved as")
  expect counter.height() == 30 * 12 and counter.state.limits.figures.whole_lot.solid == 42 * 12
}
