// Reads DerivedCoreProperties.txt and PropList.txt, whose lines are `codes; property`.

import ../core/char_set { CharSet }
import ./records { Record, characters_of }

// The characters that the files give a property to.
pub data Property { name: Text, chars: CharSet }

pub data MissingProperty { name: Text }

// Only `ucd.words` passes this on. In SpecialCasing.txt, the line that needs the property is
// blamed.
MissingProperty is Shown {
  fn text(self) -> Text {
    "titlecasing needs {@name}, which the files give to no character"
  }
}

// An empty property usually means that the wrong file was passed, and would give wrong answers.
pub fn Property.needed(self) -> read CharSet {
  if @chars.is_empty() { fail MissingProperty { name: @name } }
  @chars
}

pub type DerivedProperties { lines: List<Record> }

const name_column = 1

pub fn DerivedProperties.new(contents: Str) -> DerivedProperties {
  DerivedProperties { lines: records.parse("DerivedCoreProperties.txt", contents) }
}

pub fn DerivedProperties.cased(self) -> Property { named(@lines, "Cased") }

pub fn DerivedProperties.case_ignorable(self) -> Property { named(@lines, "Case_Ignorable") }

pub fn soft_dotted(prop_list: Str) -> Property {
  named(records.parse("PropList.txt", prop_list), "Soft_Dotted")
}

fn named(lines: [Record], name: Str) -> Property {
  found = lines.filter(record => record.field(name_column, if_cut: :accept) == name)
  Property { name, chars: characters_of(found) }
}
