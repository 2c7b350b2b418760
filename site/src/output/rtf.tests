// Reads a file back as Word would, by a reader that shares nothing with the writer.

// The text of each paragraph, or none if the braces don't match.
fn read_back(file: Str) -> List<Text>? {
  body = try file.cut('\n').1
  var found = List<Text>(), text = "", depth = 1, high = 0, at = 0
  while at < body.size {
    if depth == 0 or body[at] >= 128 { return none }
    if body[at] == '\\' and body[at + 1] is 'a'..='z' {
      end = body.bytes.skip(at + 1, control_letters)
      word = body[at + 1..end]
      at = if body[end] is ' ' | '?' { end + 1 } else { end }
      if word == "par" { found.push(replace(edit text, "")) }
      unit = (word.strip_prefix("u")?.to_int() else continue).floor_mod(0x10000)
      match unit {
        0xd800..=0xdbff => high = unit - 0xd800
        0xdc00..=0xdfff => text.push_char(Char(0x10000 + high * 0x400 + unit - 0xdc00))
        else => text.push_char(Char(unit))
      }

      continue
    }

    match body[at] {
      '{' => depth += 1
      '}' => depth -= 1
      '\n' => {}
      '\\' => {
        at += 1
        text.push(body[at])
      }
      else => text.push(body[at])
    }

    at += 1
  }

  if depth == 0 and text.is_empty() { found } else { none }
}

const control_letters = ascii_set("abcdefghijklmnopqrstuvwxyz0123456789-")

test "the file for Word has every paragraph's words, whatever is in them" (
  words: List<(Text, Text)>,
  is_red: Bool,
  is_struck: Bool,
  depth: u8,
) {
  paragraphs = words.map(((bold, text)) => Paragraph { bold, text, is_red, is_struck, depth })
  expect read_back(rtf(paragraphs)) == words.map(((bold, text)) => bold + text)
}

test "so does one of a thousand paragraphs" {
  texts = List.filled_by(1000, at => "{at} \{राम} \\par 😀")
  expect read_back(rtf(texts.map(text => Paragraph { text }))) == texts
}
