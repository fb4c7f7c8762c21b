// Splits a heading or a product's name into words, in lower case. There are three ways, which
// differ in what they do with signs such as $, £ and %. That decides what's read, so none can stand
// in for another.
import unicode

// For matching a whole heading or name, which a sign can change: "Sales $" and "Sales %" aren't
// units. So only spaces and the marks that stand in for them part words, and any other sign is
// kept.
pub fn with_signs(name: Str) -> List<Text> {
  var plain = name.lower_ascii()
  for mark in ["_", "-", ".", "?", ":", "/", "(", ")", "\u{a0}"] {
    plain = plain.replace(mark, " ")
  }

  plain.words().map(word => "{word}")
}

// For finding one word, whatever is around it, as in "Tea [total]". Every sign parts words.
pub fn without_signs(name: Str) -> List<Text> {
  unicode
    .split_where(name.lower_ascii(), it => not unicode.is_word_char(it))
    .filter_map(word => if word.is_empty() { none } else { some(Text(word)) })
}

// For finding a heading's last word, past any currency. Every sign parts words here too, but a
// dollar sign takes its country's letters with it, so that "Price (US$)" doesn't end in "us".
pub fn without_currency(name: Str) -> List<Text> {
  spaced = name.lower_ascii().replace("$", "$ ")
  unicode
    .split_where(spaced, it => it != '$' and not unicode.is_word_char(it))
    .filter(word => not word.is_empty() and not is_dollar_sign(word))
    .map(word => Text(word.strip_suffix("$") else word))
}

// One may have up to three letters, as in R$ or US$.
fn is_dollar_sign(word: Str) -> Bool { word.ends_with("$") and word.size <= 4 }
