// Writes a document in Rich Text Format, which Word and LibreOffice both open.

pub table Alignment | control: Str {
  left              | `\ql`
  center            | `\qc`
  right             | `\qr`
}

// `bold` comes first, and `text` runs on from it.
pub data Paragraph {
  bold: Text = "",
  text: Text = "",
  alignment: Alignment = :left,
  depth: Int = 0,
  is_red: Bool = false,
  is_struck: Bool = false,
}

// A4, in twentieths of a point, with a wide left margin for stitching into the file.
const opening =
  `{\rtf1\ansi\deff0{\fonttbl{\f0\froman Times New Roman;}}{\colortbl;\red176\green40\blue26;}`
    + `\paperw11906\paperh16838\margl2268\margr1134\fs26`

const indent_step = 567

pub fn rtf(paragraphs: [Paragraph]) -> Text {
  "{opening}\n{paragraphs.map(it => paragraph_rtf(it)).join("")}}"
}

fn paragraph_rtf(paragraph: Paragraph) -> Text {
  layout = "\\pard\\sa120{paragraph.alignment.control}\\li{paragraph.depth * indent_step}"
  color = if paragraph.is_red { `\i\cf1` } else { "" }
  strike = if paragraph.is_struck { `\strike` } else { "" }
  "\{{layout}{color}{strike}\{\\b {escaped(paragraph.bold)}}{escaped(paragraph.text)}\\par}\n"
}

fn escaped(text: Str) -> Text {
  var written = ""
  for char in text.chars {
    match char {
      '\\' | '{' | '}' => written.add("\\{char}")
      ' '..='~' => written.push_char(char)
      else => for unit in utf16_units(Int(char)) { written.add("\\u{i16.wrap(unit)}?") }
    }
  }

  written
}

fn utf16_units(code: Int) -> List<Int> {
  if code < 0x10000 { return [code] }
  [0xd800 + (code - 0x10000) / 0x400, 0xdc00 + (code - 0x10000) % 0x400]
}

expect escaped(`a{b}\`) == `a\{b\}\\`
expect escaped("राम") == `\u2352?\u2366?\u2350?`
expect escaped("😀") == `\u-10179?\u-8704?`

expect paragraph_rtf(Paragraph { bold: "2.", text: " Ram", depth: 1, is_struck: true })
  == `{\pard\sa120\ql\li567\strike{\b 2.} Ram\par}` + "\n"
