// lamps SHOW FOLDER
//
// Reads a show, and writes its pictures to the folder.
import cli
import io
import system
import ./render { Width }
import ./show { Show }
import ./show_file
import ./syntax { Mistake }

// Renders each lamp of a show by itself.
data Options {
  show: cli.File,      // the show file to read
  folder: cli.File,    // where to write the pictures
  width: Width = 960,  // of each picture, in pixels
}

Options is cli.Cli { show as "SHOW", folder as "FOLDER", width as "-w --width" }

type Failure = unreadable(io.Error) | unwritable(io.Error) | would_replace_show

fn save(options: Options, name: Str, contents: [u8]) {
  path: Path = "{options.folder.path()}/{name}"
  if io.is_same_file(path, options.show.path()) { fail Failure.would_replace_show }
  io.save(path, contents, durable: false)
}

fn write_pictures(options: Options, entered: Show) {
  io.make_folders(options.folder.path())
  for index, lamp in entered.lamps {
    layer = render.layer(entered.set, entered.view, lamp.beam, options.width)
    save(
      options,
      "lamp-{(index + 1).zero_pad(2)}.ppm",
      render.blend([layer], [1.0], options.width).ppm(),
    )
  }
}

fn run(options: Options) {
  source = io.read_text(options.show.path()) catch e { fail Failure.unreadable(e) }
  entered = show_file.parse(source)
  write_pictures(options, entered) catch io.Error(e) { fail Failure.unwritable(e) }
}

fn report(exit_code: u8, message: Str) -> u8 {
  io.report(exit_code, "lamps: {system.unquoted_line(message)}")
}

fn main() -> u8 {
  options = cli.read<Options>("lamps") catch e { return cli.report(e) }
  run(options) catch e {
    return match e {
      Mistake(mistake) => report(1, "{options.show.text()}:{mistake.line}: {mistake.message}")
      Failure(:unreadable(cause)) => report(2, "{cause}")
      Failure(:would_replace_show) => report(2, "a picture would replace the show file")
      Failure(:unwritable(cause)) => report(3, "the output is incomplete: {cause}")
    }
  }

  0
}
