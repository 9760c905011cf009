// The dialog for the village's limits.
import ./dialog { Entry, Field, Dialog }
import ./length
import ./limits { Heights, Limits }

pub fn fill(village: Limits) -> Dialog {
  Dialog.of([
    (:open_from, "{village.open_from}%"),
    (:whole_lot_solid, length.text(village.whole_lot.solid)),
    (:whole_lot_open, length.text(village.whole_lot.open)),
    (:front_yard_depth, length.text(village.front_yard_depth)),
    (:front_yard_solid, length.text(village.front_yard.solid)),
    (:front_yard_open, length.text(village.front_yard.open)),
    (:street_corner_size, length.text(village.street_corner_size)),
    (:street_corner_solid, length.text(village.street_corner.solid)),
    (:street_corner_open, length.text(village.street_corner.open)),
    (:driveway_corner_size, length.text(village.driveway_corner_size)),
    (:driveway_corner_solid, length.text(village.driveway_corner.solid)),
    (:driveway_corner_open, length.text(village.driveway_corner.open)),
  ])
}

// The same boxes, with nothing in them.
pub fn blank() -> Dialog {
  Dialog { entries: fill(limits.sample).entries.map(entry => Entry { ..entry, text: "" }) }
}

pub fn read(answers: Dialog) -> Limits {
  claim if succeeds {
    answers.says_percent(:open_from, result.open_from)
      and answers.says(:whole_lot_solid, result.whole_lot.solid)
      and answers.says(:whole_lot_open, result.whole_lot.open)
      and answers.says(:front_yard_depth, result.front_yard_depth)
      and answers.says(:front_yard_solid, result.front_yard.solid)
      and answers.says(:front_yard_open, result.front_yard.open)
      and answers.says(:street_corner_size, result.street_corner_size)
      and answers.says(:street_corner_solid, result.street_corner.solid)
      and answers.says(:street_corner_open, result.street_corner.open)
      and answers.says(:driveway_corner_size, result.driveway_corner_size)
      and answers.says(:driveway_corner_solid, result.driveway_corner.solid)
      and answers.says(:driveway_corner_open, result.driveway_corner.open)
  }

  // A figure in inches can't be mistaken for a limit over 12', which would let any fence through.
  claim if succeeds {
    has_units(answers, result.whole_lot, :whole_lot_solid, :whole_lot_open)
      and has_units(answers, result.front_yard, :front_yard_solid, :front_yard_open)
      and has_units(answers, result.street_corner, :street_corner_solid, :street_corner_open)
      and has_units(answers, result.driveway_corner, :driveway_corner_solid, :driveway_corner_open)
  }

  // These are in the order of the boxes, so that the first mistake is the one that's reported.
  Limits {
    open_from: answers.percent(:open_from),
    whole_lot: read_heights(answers, :whole_lot_solid, :whole_lot_open),
    front_yard_depth: answers.length(:front_yard_depth),
    front_yard: read_heights(answers, :front_yard_solid, :front_yard_open),
    street_corner_size: answers.length(:street_corner_size),
    street_corner: read_heights(answers, :street_corner_solid, :street_corner_open),
    driveway_corner_size: answers.length(:driveway_corner_size),
    driveway_corner: read_heights(answers, :driveway_corner_solid, :driveway_corner_open),
  }
}

// Whether each of these heights that's over 12' has a unit in its box.
spec fn has_units(answers: Dialog, heights: Heights, solid: Field, open: Field) -> Bool {
  (heights.solid <= 12 * 12 or answers.has_unit(solid))
    and (heights.open <= 12 * 12 or answers.has_unit(open))
}

fn read_heights(answers: Dialog, solid: Field, open: Field) -> Heights {
  Heights { solid: answers.height(solid), open: answers.height(open) }
}

test "limits that are opened and accepted are unchanged" (village: Limits) {
  expect read(fill(village)) == village
}
