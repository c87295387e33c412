// Reads the words of one line of a rule file, from left to right.

pub type Number = Decimal(6)

pub data Problem { message: Text }

pub fn refuse(message: Str) -> never { fail Problem { message } }

pub type Words { words: List<Str>, at: Size = 0 }

// Leaves out the line's comment, which starts with //.
pub fn Words.new(line: Str) -> Words { Words { words: line.cut_text("//").0.words().list() } }

pub fn Words.is_empty(self) -> Bool { @at >= @words.size }

// Returns what `convert` makes of the next word. `what` says what was expected, if that's none.
pub fn Words.read<T: Owned>(edit self, what: Str, convert: fn(Str) -> T?) -> T {
  word = @words.get(@at) else refuse("expected {what} at the end of the line")
  value = convert(word) else refuse("expected {what}, but found `{word}`")
  @at += 1
  value
}

pub fn Words.next(edit self, what: Str) -> Text { @read<Text>(what, word => word) }

// Moves past the next word if it's `keyword`.
pub fn Words.accept(edit self, keyword: Str) -> Bool {
  is_next = @words.get(@at) == keyword
  if is_next { @at += 1 }
  is_next
}

pub fn Words.demand(edit self, keyword: Str) {
  _ = @read("`{keyword}`", word => if word == keyword { true } else { none })
}

// Names become parts of file names, so they keep to characters that are safe there.
pub fn Words.name(edit self, what: Str) -> Text {
  name = @next(what)
  if not name.bytes.all(byte => byte.is_letter() or byte.is_digit() or byte is '_' | '-') {
    refuse("a name can only have ASCII letters, digits, _ and -, unlike `{name}`")
  }

  name
}

pub fn Words.whole(edit self, what: Str, low: Int, high: Int) -> Int {
  @read("{what} from {low} to {high}", word => {
    if word.to_int() is some(number) and low <= number <= high { number } else { none }
  })
}

pub fn Words.number(edit self, what: Str) -> Number {
  @read("a number for {what}", word => Number.read(word))
}

pub fn Words.color(edit self) -> [u8; 3] {
  @read("a color such as #5a8c3a", word => {
    digits = try word.strip_prefix("#")
    if digits.size != 6 { return none }
    [_, red, green, blue] = u32(try digits.parse_digits(16)).be_bytes()
    [red, green, blue]
  })
}

pub fn Words.finish(self) {
  if @words.get(@at) is some(word) { refuse("didn't expect `{word}`") }
}
