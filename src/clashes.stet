// The words for versions that can't stand together, whether they're in a file or being added to it.
import ./tree { Shape }

pub fn tie(name: Str) -> Text { "{name} has two versions with the same start and enactment" }

pub fn mixed_shapes(name: Str, first: Shape, second: Shape) -> Text {
  "{name} can't be both {first.words} and {second.words}"
}

pub fn table_as_section(name: Str) -> Text { mixed_shapes(name, :band_table, :section) }
