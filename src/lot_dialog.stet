// The dialog for a lot.
import ./dialog { Dialog, Mistake }
import ./fence { Run }
import ./length
import ./lot { Driveway, Lot }
import ./wording

pub fn fill(site: Lot?) -> Dialog {
  driveway = site?.driveway
  Dialog.of([
    (:lot_width, site.map(known => length.text(known.width)) else ""),
    (:lot_depth, site.map(known => length.text(known.depth)) else ""),
    (:streets, site.map(known => wording.streets(known)) else ""),
    (
      :driveway_side,
      driveway.map(known => Text(known.side.name)) else if site is none { "" } else { "none" },
    ),
    (:driveway_offset, driveway.map(known => length.text(known.offset)) else ""),
    (:driveway_width, driveway.map(known => length.text(known.width)) else ""),
  ])
}

pub fn read(answers: Dialog) -> Lot {
  claim if succeeds {
    answers.says(:lot_width, result.width) and answers.says(:lot_depth, result.depth)
  }

  claim if succeeds and result.driveway is some(found) {
    answers.says(:driveway_offset, found.offset) and answers.says(:driveway_width, found.width)
  }

  width = answers.positive_length(:lot_width)
  depth = answers.positive_length(:lot_depth)
  streets = answers.sides(:streets)
  driveway = read_driveway(answers)
  if lot.driveway_problem(width, depth, streets, driveway) is some(problem) {
    field: dialog.Field = match problem {
      :not_on_a_street => :driveway_side
      :past_the_end => :driveway_offset
    }

    fail Mistake { field, message: problem.message }
  }

  Lot { width, depth, streets, driveway }
}

fn read_driveway(answers: Dialog) -> Driveway? {
  match answers.sides(:driveway_side) {
    [] => none
    [side] => Driveway {
      side,
      offset: answers.length(:driveway_offset),
      width: answers.positive_length(:driveway_width),
    }
    else => fail Mistake { field: :driveway_side, message: "Type just one side, or none." }
  }
}

// Says which of a lot's sizes leaves this run off it.
pub fn too_small(site: Lot, run: Run, run_index: Size) -> Mistake {
  (end_east, _) = run.place_at(run.length)
  Mistake {
    field: if max(run.east, end_east) > site.width { :lot_width } else { :lot_depth },
    message: "Run {run_index + 1} would be off the lot. Change that run first.",
  }
}
