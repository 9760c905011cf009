// The files that the village office keeps, in the folder that the program is started in.
import io
import json
import ./limits { Limits }

// Returns none only if they've never been saved. A file that can't be read is a failure, so that
// sample limits never stand in for the village's.
pub fn load_limits() -> Limits? {
  claim if succeeds and result is none { io.read failed io.Error { reason: :missing, .. } }

  saved = io.read("fence-limits.json") catch io.Error { reason: :missing, .. } { return none }
  json.decode_saved<Limits>(saved)
}

pub data ChangedElsewhere {}

ChangedElsewhere is Shown {
  fn text(self) -> LogLine {
    "another counter has changed them. Press Esc and then v to see them"
  }
}

// `loaded` is what this counter believes the file holds. Replacing anything else would lose
// another counter's edit.
pub fn save_limits(village: Limits, loaded: Limits?) {
  io.update("fence-limits.json", contents => {
    if contents is some(saved) and json.decode_saved<Limits>(saved) != loaded {
      fail ChangedElsewhere {}
    }

    (json.pretty(json.encode(village)) + "\n").into_bytes()
  })
}

// Saves it under the next number, and returns where it is.
pub fn save_application(text: Str) -> Text {
  // Nothing that's already there can be replaced or removed.
  claim never uses files except [io.make_folders, io.list_names, io.save_new]
  claim if succeeds {
    any io.save_new(_, contents, _) returned _ { contents == text }
  }

  io.make_folders("fence-applications")
  var number = io.list_names("fence-applications").filter_map(name => number_in(name)).max() else 0
  loop {
    number += 1
    name = "application-{number}.txt"

    // Another counter may have just taken this number.
    io.save_new("fence-applications/{name}", text) catch io.Error { reason: :exists, .. } {
      continue
    }

    return "fence-applications/{name}"
  }
}

fn number_in(name: Str) -> Int? {
  digits = try (try name.strip_prefix("application-")).strip_suffix(".txt")
  Int(try u32.of(try digits.parse_digits(10)))
}
