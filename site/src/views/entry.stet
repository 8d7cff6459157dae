// What she has typed in a field whose value counts as she types. While the text doesn't make sense,
// the value from before that typing is in use.

// `in_use` is the value that the text left in use.
data Typed<T> { text: Text, before: T, in_use: T }

// Each method is given the value that's in use now. If that's not the one that the text left,
// something else has changed it, and what she typed no longer stands.
pub type Entry<T> { typed: Typed<T>? = none }

pub fn Entry.new<T>() -> Entry<T> { Entry<T> {} }

pub fn Entry.text<T: Equal>(self, in_use: T) -> Text? {
  if @typed is some(last) and last.in_use == in_use { last.text } else { none }
}

// The value from before this typing.
pub fn Entry.before<T: Equal + Copy>(self, in_use: T) -> T {
  if @typed is some(last) and last.in_use == in_use { last.before } else { in_use }
}

// She has typed `text`, which puts `given` in use.
pub fn Entry.record<T: Equal + Copy + Owned>(edit self, in_use: T, text: Str, given: T) {
  @typed = Typed { text, before: @before(in_use), in_use: given }
}

// The next typing starts from the value that's in use.
pub fn Entry.end(edit self) { @typed = none }

test "an entry keeps the value from before its first key, until it ends or is overtaken" {
  var entry = Entry<Int>()
  entry.record(18, "3", 3)
  entry.record(3, "30", 30)
  expect entry.text(30) == "30" and entry.before(30) == 18
  expect entry.text(36) is none and entry.before(36) == 36
  entry.end()
  expect entry.text(30) is none and entry.before(30) == 30
}
