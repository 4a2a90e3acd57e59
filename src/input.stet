// Reads the surveys and the outlines that the command line names, and refuses a bad file.
import cli
import io
import ./geometry { Distance }
import ./ground
import ./outline { Outline }
import ./survey { Survey }

pub data BadFile { message: Text }

fn BadFile.new(file: cli.File, problem: Str) -> BadFile {
  BadFile { message: "{file.text()}: {problem}" }
}

fn read_text(file: cli.File) -> Text {
  claim before io.read_text(path, _) { path == file.path() }
  claim if succeeds { last io.read_text returned contents and contents == result }

  io.read_text(file.path()) catch e { fail BadFile { message: "{e.unquoted()}" } }
}

const bytes_per_piece = 64 * 1024

// Returns none for anything but a plainly written survey in an ordinary file.
fn read_quickly(path: Path) -> Survey? {
  if (try io.stat(path)).kind is not :file { return none }
  file = io.open(path)
  file.fail_if_changed(() => {
    survey.parse_quickly(
      file.size(),
      bytes_per_piece,
      (at, edit buffer) => file.read_at(at, edit buffer),
    )
  })
}

pub fn read_survey(file: cli.File) -> Survey {
  // The survey is what one of the two readers made of this file, and no other is opened.
  claim before io.open(path) { path == file.path() }
  claim before io.read_text(path, _) { path == file.path() }
  claim if succeeds {
    (last read_quickly returned some(found) and identical(result, found))
      or (last io.read_text returned contents
        and last survey.parse(contents) returned parsed
        and identical(result, parsed))
  }

  // Whatever goes wrong here is met again below, and reported.
  if take (read_quickly(file.path()) catch _ { none }) is some(quick) { return quick }

  text = read_text(file)
  survey.parse(text) catch e { fail BadFile(file, "{e}") }
}

pub fn read_outline(given: cli.File?, trees: Survey) -> Outline? {
  // The outline is what was made of this file, and there's one whenever a file is given.
  claim before io.read_text(path, _) { given is some(named) and path == named.path() }
  claim if succeeds {
    if result is some(found) {
      last io.read_text returned contents
        and last outline.parse(contents) returned parsed
        and identical(found, parsed)
    } else {
      given is none
    }
  }

  file = try given
  text = read_text(file)
  drawn = outline.parse(text) catch e { fail BadFile(file, "{e}") }

  unseen = ground.saw_each(drawn, trees.positions).count(is_seen => not is_seen)
  if 2 * unseen > trees.size() {
    problem = "most of its survey's trees stand where it didn't see. "
      + "Is it in that survey's coordinates?"
    fail BadFile(file, problem)
  }

  drawn
}

// With this many in range, any alignment pairs every tree, and the searches can rule nothing out.
const crowd = 10

pub fn refuse_crowd(file: cli.File, trees: Survey, max_distance: Distance) {
  others = min(crowd, trees.size() - 1)
  if others > 0 and trees.stand.cells.is_crowded(max_distance, others) {
    how_many = if others == crowd { "{crowd}" } else { "all the" }
    problem = "most trees have {how_many} others within --max-distance. Are x and y in meters?"
    fail BadFile(file, problem)
  }
}

pub spec fn was_read(file: cli.File, wanted: Survey) -> Bool {
  any read_survey(given) returned found { identical(given, file) and identical(found, wanted) }
}

pub spec fn was_outlined(file: cli.File?, trees: Survey, wanted: Outline?) -> Bool {
  any read_outline(given, checked) returned found {
    identical(given, file) and identical(checked, trees) and identical(found, wanted)
  }
}
