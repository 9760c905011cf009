// Reads what a clerk would see, on the screen and in the folder of texts.
import system { FakeDisk, FakeEnv }

with Env = FakeEnv.new(), Fs, Disk, FileInfo, FileControl = FakeDisk.new()

pub const no_variance = "No variance is needed"
pub const quit_question = "This form isn't saved. Quit anyway?"
pub const whose_question = "The name or address has changed."
pub const changed_since_first = "The limits have changed since revision 1"

// The one piece of `fence_at_the_limit`, once a front yard allows only 3'.
pub const six_inches_too_high = `0' 100' 100' 3' 6" front yard`

pub const first_text = "fence-applications/application-1.txt"
pub const second_text = "fence-applications/application-1-rev-2.txt"

pub fn saved_applications() -> List<Text> {
  Fs.files.filter_map((path, contents) => {
    if path.starts_with("fence-applications/") { Text(contents.utf8_lossy()) } else { none }
  })
}

// The rows of a screen, without the sketch, borders or extra spaces.
pub fn rows(screen: Str) -> List<Text> {
  screen.lines().map(line => line.cut_text("││").0.replace("│", " ").words().list().join(" "))
}

// The rows of the open dialog, without extra spaces or the mark on the focused box.
pub fn boxes(screen: Str) -> List<Text> {
  screen.lines().map(line => {
    var inside = ""
    for column, char in line.char_list() {
      if 8 <= column < 75 { inside.push_char(char) }
    }

    inside.words().list().join(" ")
  })
}

// The rows of the list of applications.
pub fn listed(screen: Str) -> List<Text> {
  rows(screen.replace("┃", " ")).filter(row => row.cut(' ').0.to_int() is not none)
}

pub fn listed_numbers(screen: Str) -> List<Int> {
  listed(screen).filter_map(row => row.cut(' ').0.to_int())
}
