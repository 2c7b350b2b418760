// Reads the word for a side, such as "defendants" or "Pltf.".
import ../rules/case { Proceeding }
import ../rules/number { Side }
import ./tokens { Tokens }

// Each title comes first, before its usual misspellings and abbreviations.
const spellings: List<List<Text>> = [
  ["plaintiff", "plantiff", "plaintif", "pltf", "pltff", "plff", "plf"],
  ["defendant", "defendent", "deft", "defdt", "dft", "def"],
  ["appellant", "applt"],
  ["petitioner", "petr"],
  ["respondent", "respondant", "respdt", "resp"],
]

fn title_for(word: Str) -> Text? {
  singular = word.strip_suffix("s") else word
  copy (try spellings.first_where(it => it.has(singular)))[0]
}

pub fn is_title(tokens: Tokens, at: Int) -> Bool { title_for(tokens.text(at)) is not none }

// `side` is none for a title that this case doesn't use, such as "respondent" in a suit. `end` is
// the position after the title, and `number_at` is where its "No." or its number would be.
pub data Title { side: Side?, is_plural: Bool, end: Int, number_at: Int }

pub fn title_at(tokens: Tokens, at: Int, proceeding: Proceeding) -> Title? {
  word = tokens.text(at)
  title = try title_for(word)
  end = tokens.skip(at + 1, ["( s )"])

  // After a whole word, a full stop ends the sentence, and a number begins the next paragraph.
  is_abbreviated = word.size + 1 < title.size or tokens.is_attached(end + 1)
  after_stop = if is_abbreviated { tokens.skip(end, ["."]) } else { end }
  number_at = tokens.skip(after_stop, [": -", "-", ":", "herein", "bearing", "numbered"])
  Title {
    side: Side.all.first_where(side => proceeding.title(side) == title),
    is_plural: word.ends_with("s") or end > at + 1 or tokens.is_any(number_at, ["nos", "numbers"]),
    end,
    number_at,
  }
}
