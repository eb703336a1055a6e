// The sheet, the cards and the pictures all agree with the plain model in wall.tests.
import codec
import server/scenarios { read_file, read_file_bytes, run_command, write_file }
import ../command { with_tool }
import ../wall { Wall }

// Runs the command on the model's show, and returns the lines of each cue on the sheet.
pub fn sheet_of(model: Wall, format: Str) -> List<List<Text>> {
  write_file("wall.show", model.typed())
  ran = run_command("wall.show out -w 16 -f {format}")
  expect ran.exit_code == 0 and ran.stderr == ""
  cues = ran.stdout.split_text("\n\n").map(cue => cue.lines().map(line => copy line))
  expect cues.size == model.cues.size
  cues
}

pub fn levels_in(cue: [Text]) -> List<Int> {
  cue[1].trim_prefix("  Levels").split(',').map(setting => {
    setting.words().list()[1].to_int() else panic("a level isn't a whole number")
  })
}

// The model takes the middle of a pixel and not its average, so a byte may round the other way.
fn expect_picture(name: Str, model: Wall, levels: [Int]) {
  file = read_file_bytes("out/{name}.ppm") else panic("no picture")
  bytes = file.strip_prefix("P6\n16 9\n255\n") else panic("no header")
  expect bytes.size == 3 * wall.pixels
  for pixel in 0..wall.pixels {
    due = model.color_at(pixel, levels).on_screen()
    for channel, byte in [due.red(), due.green(), due.blue()] {
      expect (Int(bytes[3 * pixel + channel]) - Int(byte)).abs() <= 1
    }
  }
}

test "each picture shows its own lamp at full, or its own cue at the sheet's levels" (seed: u32)
    with scenarios {
  model = wall.small(seed)
  with_tool(() => {
    for index, cue in sheet_of(model, "ppm") {
      expect_picture("cue-0{index + 1}", model, levels_in(cue))
    }

    for lamp in 0..model.lamps.size {
      alone = List.filled_by(model.lamps.size, at => if at == lamp { model.full } else { 0 })
      expect_picture("lamp-0{lamp + 1}", model, alone)
    }
  })
}

test "the sheet has the closest levels that were allowed, and what they really give" (seed: u32)
    with scenarios {
  model = wall.small(seed)
  with_tool(() => {
    cues = sheet_of(model, "ppm")
    for index, lines in cues {
      (cue, levels) = (model.cues[index], levels_in(lines))
      mixes = model.mixes(cue, cues.map(each => levels_in(each)))
      expect mixes.has(levels)
      total = model.total(cue, levels)
      expect mixes.all(mix => model.total(cue, mix) > total - 1e-9)
      expect lines == model.printed(index, levels, mixes)
    }
  })
}

fn words_on(name: Str) -> List<Text> {
  drawn = read_file("out/{name}.svg") else panic("no card")
  drawn.split_text("<text ").list()[1..].map(text => copy (text.cut('<').0.cut('>').1 else ""))
}

test "a card says what the sheet says" (seed: u32) with scenarios {
  model = wall.small(seed)
  with_tool(() => {
    for index, lines in sheet_of(model, "svg") {
      count = model.cues[index].wants.size
      var due: List<Text> = [lines[0], "Levels"], spot = 0
      for setting in lines[1][12..].split_text(", ") {
        due += [copy setting[..2], copy setting[3..]]
      }

      for line in lines[2..] {
        (label, value) = (line[..12].trim(), line[12..])
        match label {
          "From" | "Scale" => due += ["{label} {value}"]
          "Wanted" => {
            spot += 1
            if count > 1 and spot == 1 { due += List.filled_by(count, ring => "{ring + 1}") }
            name = if count > 1 { "Spot {spot}" } else { "Spot" }
            due += ["{name}, on backdrop", "Wanted", value[..7]]
          }
          "Achieved" => due += ["Achieved", value]
          else => due += ["{label}: {value}"]
        }
      }

      expect words_on("cue-0{index + 1}") == due
    }

    for at in 0..model.lamps.size {
      expect words_on("lamp-0{at + 1}")
        == ["Lamp {at + 1}: l{at}, alone at full", "Beam", "l{at}", "{model.full}"]
    }
  })
}

test "a card holds the same picture as its PPM" (seed: u32) with scenarios {
  model = wall.small(seed)
  with_tool(() => {
    expect sheet_of(model, "svg") == sheet_of(model, "ppm")
    for name in ["lamp-01", "lamp-0{model.lamps.size}", "cue-01", "cue-02", "cue-03"] {
      drawn = read_file("out/{name}.svg") else panic("no card")
      png = codec.from_base64((drawn.cut_text("base64,").1 else "").cut('"').0) else panic("no PNG")
      ppm = read_file_bytes("out/{name}.ppm") else panic("no picture")
      rows = ppm.last_items(3 * wall.pixels).chunks(3 * 16).map(row => concat([[0], row]))
      expect png.contains(rows.join(""))
    }
  })
}

test "when closer levels exist, the sheet and the card say that the search was cut short"
    with scenarios {
  (model, known) = wall.crowded(3)
  with_tool(() => {
    (cue, lines) = (model.cues[0], sheet_of(model, "svg")[0])

    // If a better search fails this line, pick a seed that's still too hard for it.
    expect model.total(cue, known) < model.total(cue, levels_in(lines)) - 0.05

    note = "The search was cut short. Other levels may come closer."
    expect lines == model.printed(0, levels_in(lines), [known]) + ["  Note      {note}"]
    expect read_file("out/cue-01.svg") is some(card) and card.contains(">{note}<")
  })
}

test "a total that's in doubt has a note after it, and no one lamp can lower it" with scenarios {
  (rig, known) = wall.crowded(3)
  want = rig.cues[0].wants[0]
  cue = wall.Cue { ..rig.cues[0], wants: [want, wall.Want { ..want, weight: 9 }] }
  model = Wall { ..rig, cues: [cue] }
  with_tool(() => {
    lines = sheet_of(model, "svg")[0]
    (levels, note) = (levels_in(lines), "The search was cut short. Other levels may come closer.")
    expect lines == model.printed(0, levels, [known]) + ["  Note      {note}"]
    expect words_on("cue-01").last() == note
    for lamp, level in levels {
      var changed = copy levels
      changed[lamp] = 1 - level
      expect model.total(cue, changed) > model.total(cue, levels) - 0.05
    }
  })
}
