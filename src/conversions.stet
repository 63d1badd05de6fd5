// What the steps that change values do to them.
import ./numbers { Factor }

pub data Pair { older: Text, newer: Text }

pub type Places = Int where 0 <= it <= 18

pub type Conversion =
  | map(pairs: Frozen<List<Pair>>)  // Explaining an edit copies the steps on its way.
  | scale(factor: Factor, older_places: Places, newer_places: Places)

// Returns what a value becomes in the newer version, or none if it passes unchanged.
pub fn Conversion.up(self, text: Str) -> Text? {
  match self {
    :map(pairs) => pairs.value.first_where(pair => pair.older == text)?.newer
    :scale(factor, _, places) => (try numbers.parse(text)).times(factor, places).text()
  }
}

// Returns what a value becomes in the older version, or none if it passes unchanged.
pub fn Conversion.down(self, text: Str) -> Text? {
  match self {
    :map(pairs) => pairs.value.first_where(pair => pair.newer == text)?.older
    :scale(factor, places, _) => (try numbers.parse(text)).divided_by(factor, places).text()
  }
}
