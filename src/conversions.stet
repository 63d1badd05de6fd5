// What the steps that change values do to them.
import ./numbers { Factor }

pub data Pair { older: Text, newer: Text }

// A `map`'s pairs, and for each text, the position of the first that has it on that side.
pub type Mapping {
  pub readonly pairs: List<Pair>,
  by_older: Map<Text, Size>,
  by_newer: Map<Text, Size>,
}
  claim every text: Text {
    @by_older.get(text) == @pairs.find_where(pair => pair.older == text)
  }
  claim every text: Text {
    @by_newer.get(text) == @pairs.find_where(pair => pair.newer == text)
  }

pub fn Mapping.new(take pairs: List<Pair>) -> Mapping {
  claim result.pairs == old pairs

  var by_older = Map<Text, Size>(), by_newer = Map<Text, Size>()
  for at, pair in pairs {
    _ = by_older.get_or_insert(pair.older, at)
    _ = by_newer.get_or_insert(pair.newer, at)
  }

  Mapping { pairs, by_older, by_newer }
}

pub type Places = Int where 0 <= it <= 18

pub type Conversion =
  | map(mapping: Frozen<Mapping>)  // Explaining an edit copies the steps on its way.
  | scale(factor: Factor, older_places: Places, newer_places: Places)

// Returns what a value becomes in the newer version, or none if it passes unchanged.
pub fn Conversion.up(self, text: Str) -> Text? {
  match self {
    :map(mapping) => mapping.pairs[try mapping.by_older.get(text)].newer
    :scale(factor, _, places) => (try numbers.parse(text)).times(factor, places).text()
  }
}

// Returns what a value becomes in the older version, or none if it passes unchanged.
pub fn Conversion.down(self, text: Str) -> Text? {
  match self {
    :map(mapping) => mapping.pairs[try mapping.by_newer.get(text)].older
    :scale(factor, places, _) => (try numbers.parse(text)).divided_by(factor, places).text()
  }
}
