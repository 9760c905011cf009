// The dialog for a run of fence.
import ./dialog { Dialog, Mistake }
import ./fence { Bearing, Run }
import ./length
import ./lot { Lot }
import ./wording { Compass }

pub fn fill(run: Run) -> Dialog {
  Dialog.of([
    (:start_east, length.text(run.east)),
    (:start_north, length.text(run.north)),
    (:heading, wording.heading(run.bearing)),
    (:run_length, length.text(run.length)),
    (:run_height, length.text(run.height)),
    (:openness, "{run.openness}%"),
  ])
}

// A new run usually carries on from the last one, in the same style.
pub fn fill_next(last: Run?) -> Dialog {
  end = last.map(run => run.place_at(run.length))
  Dialog.of([
    (:start_east, end.map(((east, _)) => length.text(Size(east))) else ""),
    (:start_north, end.map(((_, north)) => length.text(Size(north))) else ""),
    (:heading, ""),
    (:run_length, ""),
    (:run_height, last.map(run => length.text(run.height)) else ""),
    (:openness, last.map(run => "{run.openness}%") else ""),
  ])
}

pub fn read(answers: Dialog) -> Run {
  claim if succeeds {
    answers.says(:start_east, result.east)
      and answers.says(:start_north, result.north)
      and answers.says(:run_length, result.length)
      and answers.says(:run_height, result.height)
      and answers.says_percent(:openness, result.openness)
  }

  // A figure in inches can't be mistaken for a fence over 12' high.
  claim if succeeds and result.height > 12 * 12 { answers.has_unit(:run_height) }

  Run {
    east: answers.length(:start_east),
    north: answers.length(:start_north),
    bearing: read_bearing(answers),
    length: answers.positive_length(:run_length),
    height: answers.positive_height(:run_height),
    openness: answers.percent(:openness),
  }
}

fn read_bearing(answers: Dialog) -> Bearing {
  text = answers.text(:heading)
  named = Compass.all.first_where(point => {
    text.equals_no_case_ascii(point.initials) or text.equals_no_case_ascii(point.name)
  })

  if named is some(point) { return point.bearing }
  mistake = Mistake {
    field: :heading,
    message: "Type a compass point, or whole degrees from 0 to 359.",
  }

  Bearing.of(text.trim_suffix("°").to_int() else fail mistake) else fail mistake
}

// Says which answer takes a run off the lot.
pub fn off_the_lot(run: Run, site: Lot) -> Mistake {
  if run.east > site.width {
    Mistake { field: :start_east, message: "The lot is only {length.text(site.width)} wide." }
  } else if run.north > site.depth {
    Mistake { field: :start_north, message: "The lot is only {length.text(site.depth)} deep." }
  } else {
    Mistake {
      field: :run_length,
      message: "The run would leave the lot. Check its heading and length.",
    }
  }
}
