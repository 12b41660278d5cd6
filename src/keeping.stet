// The classes and attributes that scripts change. A saved page only shows one of their states, so
// it says nothing about a selector that tests them.
import scan
import ./selectors { Selector, Test }
import ./tokens

type Kind = class | attribute

// The text is in lower case, and its escapes have been read.
pub type Name { kind: Kind, text: Text, is_prefix: Bool }

// A click opens or closes a <details> with no script, so this one is kept in every run.
pub const open_attribute = Name { kind: :attribute, text: "open", is_prefix: false }

pub table Refusal | message: Str {
  malformed       | "isn't a name such as .open, .is-*, [aria-expanded] or [data-*]"
  several         | "looks like several names, so give each its own --keep, or escape the , or ."
  reserved        | "can't cover the attribute class, id or style"
}

// A class may hold any punctuation, as md:w-1.5 does. That needs no escapes, unless it looks like
// the start of another name.
pub fn read(written: Str) -> Name {
  if written.strip_prefix(".") is some(class) { return read_name(:class, class) }

  attribute = written.strip_prefix("[")?.strip_suffix("]") else fail Refusal.malformed
  name = read_name(:attribute, attribute)
  if ["class", "id", "style"].any(each => name.covers(:attribute, each)) { fail Refusal.reserved }
  name
}

fn read_name(kind: Kind, written: Str) -> Name {
  if written.is_empty() { fail Refusal.malformed }

  var input = scan.new(written), text = "", is_prefix = false
  while input.next() is some(next) {
    match next {
      '\\' if not input.is_at_end() => text.push_char(tokens.read_escape(edit input))
      '*' if input.is_at_end() => is_prefix = true
      '\\' | '*' | ' ' | '\t' | '\n' | '\r' | '\u{c}' => fail Refusal.malformed
      '=' | '[' | ']' | '"' | '\'' if kind is :attribute => fail Refusal.malformed
      ',' => fail Refusal.several
      '.' if kind is :class and input.peek_byte() is not some('0'..='9') => fail Refusal.several
      else => text.push_char(next)
    }
  }

  Name { kind, text: text.lower_ascii(), is_prefix }
}

fn Name.covers(self, kind: Kind, name: Str) -> Bool {
  lower = name.lower_ascii()
  kind == @kind and if @is_prefix { lower.starts_with(@text) } else { lower == @text }
}

fn Name.is_tested_by(self, test: Test) -> Bool {
  match test {
    :class(class) => @covers(:class, class)
    :has_attribute(name) | :attribute(selectors.AttributeTest { name, .. }) =>
      @covers(:attribute, name) or (@kind is :class and name == "class")
    :tag(_) | :id(_) | :position(_) => false
  }
}

pub fn is_kept(selector: Selector, names: [Name]) -> Bool {
  names.any(name => selector.steps.any(step => step.tests.any(test => name.is_tested_by(test))))
}
