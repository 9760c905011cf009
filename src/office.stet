// The files that the village office keeps, in the folder that the program is started in.
import io
import json
import ./limits { Limits }

// Returns none only if they've never been saved. A file that can't be read is a failure, so that
// sample limits never stand in for the village's.
pub fn load_limits() -> Limits? {
  saved = io.read("fence-limits.json") catch io.Error { reason: :missing, .. } { return none }
  json.decode_saved<Limits>(saved)
}

pub fn save_limits(village: Limits) {
  io.save("fence-limits.json", json.pretty(json.encode(village)) + "\n")
}
