import ./helpers { mistake_of }

fn texts(source: Str) -> List<List<Text>> {
  entries(source).map(entry => entry.words.map(word => word.text))
}

fn lamp(source: Str) -> Phrases {
  entries(source)[0].read("lamp NAME", ["at X Y", "filter NAME"])
}

test "indented lines continue an entry, past comments and blank lines" {
  expect texts("\u{feff}a b # note\r\n\n# note\n\tc\nd") == [["a", "b", "c"], ["d"]]
}

test "quotes hold spaces and a #, and so does a wanted color" {
  expect texts(`cue "Ann's #1 song" want #fc0 # gold`) == [["cue", "Ann's #1 song", "want", "#fc0"]]
}

test "a comment may follow a name that's 'want'" {
  expect texts("cue want # the last scene") == [["cue", "want"]]
}

test "a comment can't swallow what an editor shows as the next line" {
  expect mistake_of(() => texts("cue a # dim\r  lock key 5"))
    == "1: there's a stray line break in this comment"
}

test "a comment changes nothing, unless it holds a line break, and then it's refused" {
  line = each("", "cue a", "cue want", `cue "want"`, "  want", "  want #fc0", `  on "#"`)
  for code in 0..0x2100 {
    char = Char.of(u32(code)) else panic("not a character")
    if char == '\n' { continue }

    // These are Unicode's other mandatory breaks.
    commented = "a\n{line} # {char} b\n  c"
    if code is 0x0b..=0x0d | 0x85 | 0x2028 | 0x2029 {
      expect texts(commented) fails Mistake { line: 2, .. }
    } else {
      expect texts(commented) == texts("a\n{line}\n  c")
    }
  }
}

test "broken words are refused" {
  expect mistake_of(() => texts("a\nb \"c")) == "2: a quote isn't closed"
  expect mistake_of(() => texts(`a ""`)) == "1: a name can't be blank"
  expect mistake_of(() => texts("a \u{1b}[2J")) == "1: there's a control character in this line"
  expect mistake_of(() => texts("\n a")) == "2: the first entry can't be indented"
}

test "phrases come in any order, and a name may look like a key or a number" {
  phrases = lamp("lamp 7 filter at\n  at 1 -2.5 filter red")
  expect phrases.head.name() == "7"
  expect phrases.required("at").number(1, -9.0, 9.0) == -2.5
  expect phrases.each_of("filter").map(phrase => copy phrase.name()) == ["at", "red"]
}

test "a wrong phrase is refused on its own line" {
  expect mistake_of(() => lamp("lamp a\n at 1 filter red"))
    == "2: Y is missing or wrong. Write: at X Y"
  expect mistake_of(() => lamp("lamp a\n at 1 2 3"))
    == "2: lamp has no place for '3'. It takes: at X Y, filter NAME"
  expect mistake_of(() => lamp("lamp a").required("at")) == "1: this lamp needs 'at'"
  expect mistake_of(() => lamp("lamp a at 1 2\n at 1 2").required("at")) == "2: 'at' is given twice"
}

test "a value that's left out is reported where it should have come" {
  expect mistake_of(() => lamp("lamp a at\n 1\n {each("", "filter red")}"))
    == "2: Y is missing or wrong. Write: at X Y"
}

test "numbers are checked against their range" {
  at = lamp("lamp a at 1.5 12").required("at")
  expect mistake_of(() => at.number(1, 0.0, 10.0)) == "1: at needs a number from 0 to 10, not 12"
  expect mistake_of(() => at.whole(0, 0, 10)) == "1: at needs a whole number from 0 to 10, not 1.5"
  expect at.whole(1, 12, 12) == 12
}

type Kind = cue | lamp | actor

table Line | text: Str         | has_words: Bool {
  spaced   | "  lock a 5"      | true
  tabbed   | "\tcue b # cue c" | true
  empty    | ""                | false
  remark   | "# the cue below" | false
  indented | "  # cue d"       | false
}

test "commenting out an entry's first line never hands its other lines to another" (
  typed: [(Kind, [Line; 3]); 3],
) {
  (out, mark) = (each(0..3), each("#", "# ", "#  \t"))
  lines = typed.flat_map(((kind, rest)) => ["{kind.name} a"] + rest.map(line => copy line.text))
  var commented = copy lines
  commented[4 * out] = mark + lines[4 * out]
  source = commented.join(each("\n", "\r\n"))

  if typed[out].1.find_where(line => line.has_words) is some(at) {
    expect mistake_of(() => texts(source)).starts_with(
      "{4 * out + at + 2}: this line belongs to the {typed[out].0.name} that's commented out on line {4 * out + 1}."
    )
  } else {
    var others = texts(lines.join("\n"))
    _ = others.remove(out)
    expect texts(source) == others
  }
}

test "any other comment leaves its entry open" {
  comment = each("#", "# cues", "# cue:", "# Cue a", "## cue a", "# box a", "# a lamp", " # cue a")
  expect texts("a\n{comment}\n  b") == [["a", "b"]]
}
