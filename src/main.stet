// lamps SHOW FOLDER
//
// Reads a show, writes its pictures to the folder and prints its cue sheet.
import cli
import io
import system
import ./card
import ./render { Layer, Picture, Width }
import ./sheet { Page }
import ./show { Show }
import ./show_file
import ./syntax { Mistake }

// Finds the dimmer levels for a show's cues, and draws each lamp and each cue.
data Options {
  show: cli.File,         // the show file to read
  folder: cli.File,       // where to write the pictures
  width: Width = 960,     // of each picture, in pixels
  format: Format = :svg,  // an SVG has a caption, and a PPM is just the stage
}

type Format = svg | ppm

Options is cli.Cli {
  show as "SHOW", folder as "FOLDER", width as "-w --width", format as "-f --format"
}

type Failure = unreadable(io.Error) | unwritable(io.Error) | would_replace_show

claim never uses files except [files.read, write_pictures]

// `captioned` draws the picture as an SVG.
fn save(
  options: Options,
  kind: Str,
  index: Size,
  picture: Picture,
  captioned: fn(Picture) -> Text,
) {
  name = "{kind}-{(index + 1).zero_pad(2)}.{options.format.name}"
  path: Path = "{options.folder.path()}/{name}"
  if io.is_same_file(path, options.show.path()) { fail Failure.would_replace_show }

  contents = match options.format {
    :svg => captioned(picture).into_bytes()
    :ppm => picture.ppm()
  }

  io.save(path, contents, durable: false)
}

fn layers_of(entered: Show, width: Width) -> List<Layer> {
  claim result.size == entered.lamps.size
  claim every at, lamp in entered.lamps {
    identical(result[at], render.layer(entered.set, entered.view, lamp.beam, width))
  }

  entered.lamps.map(lamp => render.layer(entered.set, entered.view, lamp.beam, width))
}

fn write_pictures(options: Options, entered: Show, pages: [Page]) {
  // A cue is drawn at its own levels, and a lamp alone at full.
  claim before save(_, kind, index, picture, _) {
    layers = layers_of(entered, options.width)
    picture
      == if kind == "cue" {
        render.blend(layers, pages[index].plan.shares(entered.full), options.width)
      } else {
        render.blend(layers[index..index + 1], [1.0], options.width)
      }
  }

  // None is left out.
  claim if succeeds {
    (every index in 0..pages.size { save(kind: "cue", index: index) returned _ })
      and every index in 0..entered.lamps.size { save(kind: "lamp", index: index) returned _ }
  }

  io.make_folders(options.folder.path())
  layers = layers_of(entered, options.width)
  for index in 0..layers.size {
    alone = render.blend(layers[index..index + 1], [1.0], options.width)
    save(options, "lamp", index, alone, picture => card.of_lamp(entered, index, picture))
  }

  for index, page in pages {
    mixed = render.blend(layers, page.plan.shares(entered.full), options.width)
    save(options, "cue", index, mixed, picture => card.of_cue(entered, page, picture))
  }
}

fn run(options: Options) {
  // A show with a mistake in it writes nothing.
  claim if fails Mistake(_) { write_pictures never called and io.write_stdout never called }

  // The pictures are drawn from the pages of the show that was read.
  claim before write_pictures(_, entered, pages) {
    (any show_file.parse(_) returned parsed { identical(entered, parsed) })
      and identical(pages, sheet.pages_of(entered))
  }

  // The sheet is printed from those same pages.
  claim if succeeds {
    any write_pictures(_, entered, pages) returned _ {
      io.printed() == sheet.printed(entered, pages).bytes
    }
  }

  file = io.read(options.show.path()) catch e { fail Failure.unreadable(e) }
  entered = show_file.parse(syntax.text_of(file))

  // Every cue is planned before anything is written, since planning can still find a mistake.
  pages = sheet.pages_of(entered)

  {
    write_pictures(options, entered, pages)
    io.write_stdout(sheet.printed(entered, pages))
  } catch io.Error(e) {
    fail Failure.unwritable(e)
  }
}

fn report(exit_code: u8, message: Str) -> u8 {
  io.report(exit_code, "lamps: {system.unquoted_line(message)}")
}

fn main() -> u8 {
  options = cli.read<Options>("lamps") catch e { return cli.report(e) }
  run(options) catch e {
    return match e {
      Mistake(mistake) => report(1, "{options.show.text()}:{mistake.line}: {mistake.message}")
      Failure(:unreadable(cause)) => report(2, "{cause}")
      Failure(:would_replace_show) => report(2, "a picture would replace the show file")
      Failure(:unwritable(cause)) => report(3, "the output is incomplete: {cause}")
    }
  }

  0
}
