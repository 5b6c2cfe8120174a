// Reads patterns as people write them: `c?[stop]*` for a spelling, and `K ? [stop] *` for sounds.
import system
import unicode
import ./entries { Field }
import ./invisible
import ./patterns { Class, Token }
import ./rules { Pair }
import ./symbols

// The members of each class, by its name.
pub type Classes = Map<Text, List<Text>>

pub type Mistake =
  | empty
  | unclosed_class
  | lone_backslash
  | stray_mark(Text)
  | bad_class_name(Text)
  | unknown_class(Text)
  | not_a_letter(class: Text, member: Text)
  | gap_in_from
  | wildcard_in_to

pub Mistake is Shown {
  fn text(self) -> LogLine {
    message = match self {
      :empty => "the pattern is empty"
      :unclosed_class => "a [ has no ]"
      :lone_backslash => "a \\ has no symbol after it"
      :stray_mark(symbol) => "{symbol} has *, ?, [ or ] in it: "
        + "put spaces around a wildcard, or write \\{symbol} for the symbol itself"
      :bad_class_name(name) => "[{name}] can't name a class: use letters, digits, - and _"
      :unknown_class(name) => "there's no class [{name}]"
      :not_a_letter(class, member) =>
        "[{class}] can't be used in a spelling: " + "its member {member} isn't one letter"
      :gap_in_from => "FROM can't have a gap: use --left and --right for what's around it"
      :wildcard_in_to => "TO can't have a gap, a ? or a class"
    }

    system.unquoted_line(message)
  }
}

pub fn read_class_name(typed: [u8]) -> Text {
  name = symbols.normalize(typed)
  first = name.chars.first() else fail Mistake.bad_class_name(name)
  is_plain =
    name.chars.all(c => unicode.is_letter(c) or is_accent(c) or c.is_digit() or c is '-' | '_')

  // In a pattern, an accent at the start would sit on the [.
  if is_accent(first) or not is_plain { fail Mistake.bad_class_name(name) }
  name
}

fn is_accent(c: Char) -> Bool {
  unicode.category(c) is :nonspacing_mark | :spacing_mark | :enclosing_mark
}

pub fn read_pattern(field: Field, typed: [u8], classes: Classes) -> List<Token> {
  text = symbols.normalize(typed)
  pattern = match field {
    :spelling => read_spelling_pattern(text, classes)
    :sounds => read_sound_pattern(text, classes)
  }

  if pattern.is_empty() { fail Mistake.empty }
  pattern
}

// What a rewrite asks of the sounds on one side. It may be empty, which means the word's edge.
pub fn read_context(typed: [u8], classes: Classes) -> List<Token> {
  read_sound_pattern(symbols.normalize(typed), classes)
}

pub fn read_pair(typed_from: [u8], typed_to: [u8], classes: Classes) -> Pair {
  from = read_pattern(:sounds, typed_from, classes)
  if from.any(token => token is :gap) { fail Mistake.gap_in_from }

  to = symbols.normalize(typed_to)
  invisible.refuse(to)  // A `\` doesn't excuse one here, since it would be stored.
  var sounds = List<Text>()
  for token in read_sound_pattern(to, classes) {
    :literal(sound) = token else fail Mistake.wildcard_in_to
    sounds.push(sound)
  }

  Pair { from, to: symbols.pack_typed(sounds) }
}

fn read_sound_pattern(text: Str, classes: Classes) -> List<Token> {
  symbols.sounds(text).map(word => read_sound_token(word, classes))
}

fn read_spelling_pattern(text: Str, classes: Classes) -> List<Token> {
  var pattern = List<Token>(), rest = text
  while next_letter(edit rest) is some(letter) {
    if letter == "\\" {
      pattern.push(:literal(next_letter(edit rest) else fail Mistake.lone_backslash))
    } else if letter == "[" {
      (name, after) = rest.cut(']')
      invisible.refuse(name)
      rest = after else fail Mistake.unclosed_class
      pattern.push(:class(find_letter_class(name, classes)))
    } else {
      invisible.refuse(letter)
      pattern.push(read_plain_token(letter))
    }
  }

  pattern
}

// A few signs, such as Malayalam's dot reph, join whatever follows them. They're kept from joining
// the `\` before an invisible character, or a word that has the two in a row couldn't be asked for.
fn next_letter(edit rest: Str) -> Str? {
  (letter, after) = try symbols.first_letter(rest)
  if letter.strip_suffix("\\") is some(sign)
      and not sign.is_empty()
      and invisible.is_in(unicode.first_graphemes(after, 1)) {
    rest = rest[sign.size..]
    return sign
  }

  rest = after
  letter
}

fn read_sound_token(word: Str, classes: Classes) -> Token {
  if word == "\\" { fail Mistake.lone_backslash }
  if word.strip_prefix("\\") is some(symbol) { return :literal(symbol) }
  invisible.refuse(word)
  if word.strip_prefix("[")?.strip_suffix("]") is some(name) {
    return :class(find_class(name, classes))
  }

  read_plain_token(word)
}

const marks = ascii_set("*?[]")

// `K*` is refused, since as a literal it would quietly find nothing.
fn read_plain_token(symbol: Str) -> Token {
  if symbol == "*" { return :gap }
  if symbol == "?" { return :unknown }
  if symbol.find_in(marks) is not none { fail Mistake.stray_mark(symbol) }
  :literal(symbol)
}

fn find_class(name: Str, classes: Classes) -> Class {
  // A pattern gets the whole of the class that it names, and nothing else.
  claim if succeeds {
    classes.has(name) and every member in result.members { classes[name].has(member) }
  }

  claim if succeeds {
    classes.has(name) and every member in classes[name] { result.members.has(member) }
  }

  members = classes.get(name) else fail Mistake.unknown_class(name)
  Class { name, members: Set.of(members) }
}

// A member of several letters could never match in a spelling, which would shorten the class.
fn find_letter_class(name: Str, classes: Classes) -> Class {
  class = find_class(name, classes)
  if classes[name].first_where(member => symbols.letters(member).size != 1) is some(member) {
    fail Mistake.not_a_letter(name, member)
  }

  class
}

// Writes tokens as `read_pattern` reads them.
pub fn show(field: Field, tokens: [Token]) -> Text {
  tokens.map(token => show_token(token)).join(if field is :spelling { "" } else { " " })
}

fn show_token(token: Token) -> Text {
  match token {
    :literal(symbol) if needs_backslash(symbol) => "\\{symbol}"
    :literal(symbol) => symbol
    :class(class) => "[{class.name}]"
    :unknown => "?"
    :gap => "*"
  }
}

fn needs_backslash(symbol: Str) -> Bool {
  symbol.find_in(marks) is not none or symbol.starts_with("\\") or invisible.is_in(symbol)
}
