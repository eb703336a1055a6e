// The words of a show file. An entry starts at the left margin, and indented lines continue it.
// It's made of phrases, such as `lamp left`, `at -3 4 -2` and `beam 40`.
import colors
import scan

pub data Mistake { line: Int, message: Text }

data Word { text: Text, line: Int }

spec fn texts_of(words: [Word]) -> [Text] { words.map(word => word.text) }

pub type Entry { words: List<Word> } where words.size > 0

pub fn text_of(file: [u8]) -> Str {
  file.utf8() else {
    index = file.split('\n').list().find_where(line => line.utf8() is none)
      else panic("no character spans two lines")
    fail Mistake { line: index + 1, message: "this line isn't UTF-8. Save the file as UTF-8 text" }
  }
}

pub fn entries(source: Str) -> List<Entry> {
  var found = List<Entry>(), commented_out: Word? = none
  for index, text in source.trim_prefix("\u{feff}").lines() {
    commented_out = commented_keyword(text, index + 1) else commented_out
    words = words_of(text, index + 1)
    if words.is_empty() { continue }

    if not blank.has(text[0]) {
      found.push(Entry { words })
      commented_out = none
    } else if commented_out is some(keyword) {
      owner = "the {keyword.text} that's commented out on line {keyword.line}"
      fail Mistake {
        line: index + 1,
        message: "this line belongs to {owner}. Comment it out too, or reword that comment",
      }
    } else if found.is_empty() {
      fail Mistake { line: index + 1, message: "the first entry can't be indented" }
    } else {
      found[found.size - 1].words.append(words)
    }
  }

  found
}

const blank = ascii_set(" \t")

// Returns none unless this is the first line of a cue, a lamp or an actor, commented out.
fn commented_keyword(text: Str, line: Int) -> Word? {
  comment = try text.strip_prefix("#")
  first = try comment.words().first()
  if first is "cue" | "lamp" | "actor" { Word { text: first, line } } else { none }
}

// An editor may start a new line at any of these, so what follows wouldn't look like a comment.
fn is_line_break(char: Char) -> Bool {
  char is '\r' | '\u{b}' | '\u{c}' | '\u{85}' | '\u{2028}' | '\u{2029}'
}

fn words_of(text: Str, line: Int) -> List<Word> {
  var scanner = scan.new(text), words = List<Word>()
  loop {
    scanner.skip_while(blank)
    if scanner.is_at_end() { return words }

    // A # starts a comment, except in `want #ffcc00`.
    rest = text[scanner.offset()..]
    is_color = words.last()?.text == "want" and rest.words().first() != "#"
    if rest.starts_with("#") and not is_color {
      if rest.char_list().any(is_line_break) {
        fail Mistake { line, message: "there's a stray line break in this comment" }
      }

      return words
    }

    is_quoted = scanner.eat("\"")
    word = if is_quoted { scanner.eat_until('"') } else { scanner.eat_until_one_of(blank) }
    if is_quoted and not scanner.eat("\"") {
      fail Mistake { line, message: "a quote isn't closed" }
    }

    if word.is_blank() { fail Mistake { line, message: "a name can't be blank" } }
    if word.char_list().any(each => each.is_unsafe_to_print()) {
      fail Mistake { line, message: "there's a control character in this line" }
    }

    words.push(Word { text: word, line })
  }
}

pub fn Entry.keyword(self) -> Str { @words[0].text }

pub fn Entry.mistake(self, message: Str) -> Mistake { Mistake { line: @words[0].line, message } }

// A key, and the values that follow it.
pub type Phrase { pub readonly key: Text, pub readonly line: Int, values: List<Word> }

spec fn Phrase.words(self) -> [Text] { [@key] + texts_of(@values) }

pub spec fn Phrase.is_naming(self, name: Str) -> Bool {
  @values.size > 0 and @values[0].text == name
}

pub spec fn Phrase.has_number(self, at: Size, number: Int) -> Bool {
  at < @values.size and parsed_int(@values[at].text) == number
}

pub spec fn Phrase.has_color(self, color: colors.Color) -> Bool {
  @values.size > 0 and colors.parse(@values[0].text) == color
}

// An entry's first phrase, and the rest, which may come in any order.
pub type Phrases { pub readonly head: Phrase, pub readonly rest: List<Phrase> }

// Splits the entry by forms such as "at X Y Z", which are also shown to whoever gets one wrong.
// NAME and COLOR stand for any word, and other capitals for a number.
pub fn Entry.read(self, head_form: Str, forms: [Str] = []) -> Phrases {
  // No word is dropped, changed or moved.
  claim if succeeds {
    result.head.words() + result.rest.flat_map(phrase => phrase.words()) == texts_of(@words)
  }

  head = phrase_at(@words, head_form, forms)
  var rest = List<Phrase>(), at = 1 + head.values.size
  while @words.get(at) is some(word) {
    invariant 0 <= at <= @words.size

    form = forms.first_where(form => key_of(form) == word.text) else {
      hint = if forms.is_empty() { "Write: {head_form}" } else { "It takes: {forms.join(", ")}" }
      fail Mistake { line: word.line, message: "{head.key} has no place for '{word.text}'. {hint}" }
    }

    phrase = phrase_at(@words[at..], form, forms)
    at += 1 + phrase.values.size
    rest.push(phrase)
  }

  Phrases { head, rest }
}

fn key_of(form: Str) -> Str { form.cut(' ').0 }

fn phrase_at(words: [Word], form: Str, forms: [Str]) -> Phrase {
  claim if succeeds {
    result.values.size < words.size and result.words() == texts_of(words[..1 + result.values.size])
  }

  var values = List<Word>()
  for slot in form.words().list()[1..] {
    word = words.get(1 + values.size)
    if word is some(value) and (slot is "NAME" | "COLOR" or value.text.to_float() is not none) {
      values.push(value)
    } else {
      // If the next phrase has begun, the value is missing from after the word before.
      is_wrong = word is some(next) and not forms.any(other => key_of(other) == next.text)
      line = words[if is_wrong { values.size + 1 } else { values.size }].line
      fail Mistake { line, message: "{slot} is missing or wrong. Write: {form}" }
    }
  }

  Phrase { key: words[0].text, line: words[0].line, values }
}

pub fn Phrases.each_of(self, key: Str) -> List<Phrase> { @rest.filter(phrase => phrase.key == key) }

// Returns each phrase that has this key as a head, over those that follow it up to the next. Any
// that come before the first go with the first.
pub fn Phrases.sections(self, key: Str) -> List<Phrases> {
  claim result.size == @each_of(key).size
  claim every at, section in result { section.head == @each_of(key)[at] }

  heads = @each_of(key)
  var rests: List<List<Phrase>> = [[]], seen = 0
  for phrase in @rest {
    if phrase.key == key { seen += 1 }
    if seen > rests.size { rests.push([]) }
    if phrase.key != key { rests[rests.size - 1].push(phrase) }
  }

  List.filled_by(heads.size, at => Phrases { head: heads[at], rest: rests[at] })
}

pub fn Phrases.optional(self, key: Str) -> Phrase? {
  claim if succeeds and result is some(found) { found.key == key and @rest.has(found) }
  claim if succeeds {
    every phrase in @rest { phrase.key != key or result == phrase }
  }

  found = @each_of(key)
  if found.get(1) is some(again) { fail again.mistake("'{key}' is given twice") }
  found.first()
}

pub fn Phrases.required(self, key: Str) -> Phrase {
  @optional(key) else fail @head.mistake("this {@head.key} needs '{key}'")
}

// Reads a phrase that has one number, and may be left out.
pub fn Phrases.number_or(self, key: Str, usual: F64, low: F64, high: F64) -> F64 {
  if @optional(key) is some(phrase) { phrase.number(0, low, high) } else { usual }
}

pub fn Phrase.mistake(self, message: Str) -> Mistake { Mistake { line: @line, message } }

// A phrase may run over several lines, so a mistake in one value has that value's line.
pub fn Phrase.mistake_at(self, at: Size, message: Str) -> Mistake {
  Mistake { line: @values[at].line, message }
}

pub fn Phrase.name(self) -> Str { @values[0].text }

pub fn Phrase.number(self, at: Size, low: F64, high: F64) -> F64 {
  if @values[at].text.to_float() is some(number) and low <= number <= high { return number }
  fail @mistake_at(at, "{@key} needs a number from {low} to {high}, not {@values[at].text}")
}

pub fn Phrase.whole(self, at: Size, low: Int, high: Int) -> Int {
  claim if succeeds { low <= result <= high and @has_number(at, result) }

  if @values[at].text.to_int() is some(number) and low <= number <= high { return number }
  fail @mistake_at(at, "{@key} needs a whole number from {low} to {high}, not {@values[at].text}")
}
