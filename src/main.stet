// lamps SHOW FOLDER
//
// Reads a show, writes its pictures to the folder and prints its cue sheet.
import cli
import io
import parallel
import system
import ./costumes
import ./planning { Plan }
import ./render { Width }
import ./sheet
import ./show { Show }
import ./show_file
import ./syntax { Mistake }

// Finds the dimmer levels for a show's cues, and draws each lamp and each cue.
data Options {
  show: cli.File,      // the show file to read
  folder: cli.File,    // where to write the pictures
  width: Width = 960,  // of each picture, in pixels
}

Options is cli.Cli { show as "SHOW", folder as "FOLDER", width as "-w --width" }

type Failure = unreadable(io.Error) | unwritable(io.Error) | would_replace_show

fn save(options: Options, name: Str, contents: [u8]) {
  path: Path = "{options.folder.path()}/{name}"
  if io.is_same_file(path, options.show.path()) { fail Failure.would_replace_show }
  io.save(path, contents, durable: false)
}

fn picture_name(kind: Str, index: Size) -> Text { "{kind}-{(index + 1).zero_pad(2)}.ppm" }

fn write_pictures(options: Options, entered: Show, plans: [Plan]) {
  io.make_folders(options.folder.path())
  layers =
    entered.lamps.map(lamp => render.layer(entered.set, entered.view, lamp.beam, options.width))
  for index in 0..layers.size {
    picture = render.blend(layers[index..index + 1], [1.0], options.width)
    save(options, picture_name("lamp", index), picture.ppm())
  }

  for index, made in plans {
    picture = render.blend(layers, made.shares(entered.full), options.width)
    save(options, picture_name("cue", index), picture.ppm())
  }
}

fn print_sheet(entered: Show, plans: [Plan]) {
  worn = costumes.measure(entered)
  cues = List.filled_by(plans.size, at => {
    looks = costumes.looks(worn, plans[at].levels(), entered.alike_below)
    sheet.of_cue(entered, at, plans[at], sheet.warnings(worn, looks))
  })

  io.write_stdout(cues.join("\n"))
}

fn run(options: Options) {
  source = io.read_text(options.show.path()) catch e { fail Failure.unreadable(e) }
  entered = show_file.parse(source)

  // Every cue is planned before anything is written, since planning can still find a mistake.
  plans = parallel.map(entered.cues, cue => planning.plan(entered, cue))
  {
    write_pictures(options, entered, plans)
    print_sheet(entered, plans)
  } catch io.Error(e) {
    fail Failure.unwritable(e)
  }
}

fn report(exit_code: u8, message: Str) -> u8 {
  io.report(exit_code, "lamps: {system.unquoted_line(message)}")
}

fn main() -> u8 {
  options = cli.read<Options>("lamps") catch e { return cli.report(e) }
  run(options) catch e {
    return match e {
      Mistake(mistake) => report(1, "{options.show.text()}:{mistake.line}: {mistake.message}")
      Failure(:unreadable(cause)) => report(2, "{cause}")
      Failure(:would_replace_show) => report(2, "a picture would replace the show file")
      Failure(:unwritable(cause)) => report(3, "the output is incomplete: {cause}")
    }
  }

  0
}
