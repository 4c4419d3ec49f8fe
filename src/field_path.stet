// The paths by which the user names fields, such as error.stack or *.id.

pub type Step = any_name | name(Text)
pub type FieldPath = List<Step> where it.size > 0

pub table Mistake | message: LogLine {
  empty_name      | "has an empty name"
  bracket         | "has a bracket. A path goes through arrays by itself, as in errors.code"
  number          | "has a number. Write items.id for all elements, or status.\\500 for a field"
  leading_dollar  | "starts with $. Leave that out, as in items.id, or write \\$.id for a field"
  partial_star    | "has a * inside a name. It can only stand for a whole name"
  loose_backslash | "ends with a backslash"
}

// Splits the text at each `separator` that has no backslash before it.
fn split_unescaped(text: Str, separator: u8) -> List<Text> {
  var parts = List<Text>(), start = 0, is_escaped = false
  for at, byte in text.bytes {
    if byte == separator and not is_escaped {
      parts.push(text[start..at])
      start = at + 1
    }

    is_escaped = byte == '\\' and not is_escaped
  }

  parts.push(text[start..])
  parts
}

fn is_number(text: Str) -> Bool {
  digits = text.strip_prefix("-") else text
  not digits.is_empty() and digits.bytes.all(byte => byte.is_digit())
}

// Forms that other tools give a meaning are refused, since a path that matched nothing would leave
// its field unprotected without a word.
fn parse_step(text: Str) -> Step {
  if text == "*" { return :any_name }
  if text.is_empty() { fail Mistake.empty_name }
  if is_number(text) { fail Mistake.number }

  var name = "", is_escaped = false
  for character in text.chars {
    if not is_escaped and character is '[' | ']' { fail Mistake.bracket }
    if not is_escaped and character == '*' { fail Mistake.partial_star }
    is_escaped = character == '\\' and not is_escaped
    if not is_escaped { name.push_char(character) }
  }

  if is_escaped { fail Mistake.loose_backslash }
  :name(name)
}

fn parse_path(text: Str) -> FieldPath {
  if text.cut('.').0 == "$" { fail Mistake.leading_dollar }
  text.split('.').map(step => parse_step(step))
}

// Reads paths that have commas between them. A backslash takes the meaning from any character but a
// dot, which always separates two names.
pub fn parse_list(text: Str) -> List<FieldPath> {
  split_unescaped(text, ',').map(path => parse_path(path.trim()))
}

test "paths are split at commas and dots" {
  expect parse_list("id, error.*.código")
    == [[:name("id")], [:name("error"), :any_name, :name("código")]]
}

test "a backslash escapes the next character" {
  expect parse_list(`a\,b\\,\*.\[0\]`) == [[:name(`a,b\`)], [:name("*"), :name("[0]")]]
}

test "a name that only resembles an index or a root needs no backslash" {
  name = each("v2", "5xx", "$ref", "$$", "-", "--1", "+1", "1-", "1e3", "٣")
  expect parse_list("{name}.$") == [[:name(name), :name("$")]]
}

test "a path that's likely to be a mistake is refused" {
  expect parse_list(each("", "a,", ".a", "a..b")) fails :empty_name
  expect parse_list("errors[0].code") fails :bracket
  expect parse_list(each("0", "items.0.id", "a,items.-1", "a.007", "9".repeat(30))) fails :number
  expect parse_list(each("$", "$.items", "a, $.b")) fails :leading_dollar
  expect parse_list(each("user_*", "**")) fails :partial_star
  expect parse_list(each(`a\`, `a\.b`)) fails :loose_backslash
}
