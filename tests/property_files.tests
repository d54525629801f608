// Reads DerivedCoreProperties.txt and PropList.txt.

import lettercase { CaseTable }
import lettercase/ucd
import ./support/excerpt { files, words }
import ./support/failures { failure_of }
import ./support/sample_files { samples, samples_with }

test "only a property with exactly the right name counts" {
  line = "0020; {each("Changes_When_Lowercased", "Cased_Letter", "Other_Cased")}"
  extended = "{samples.derived_core_properties}{line}"
  expect ucd.rules(samples_with(:derived_core_properties, extended)) == ucd.rules(samples)
}

test "a malformed code passes in the line of a property that isn't used" {
  derived_core_properties = "{files.derived_core_properties}\n2B ; Math\n"
  extended = ucd.Files { ..files, derived_core_properties }
  expect CaseTable(ucd.rules(extended)).lower("ΑΣ") == "ας"
  expect ucd.words(extended).letters == words.letters
}

test "a context is refused if the files lack its property" {
  expect failure_of(() => ucd.rules(samples_with(:prop_list, samples.derived_core_properties)))
    == "SpecialCasing.txt:3: the condition needs Soft_Dotted, which the files give to no character"
  (incomplete, name) = each(
    (samples_with(:derived_core_properties, "0041; Cased"), "Case_Ignorable"),
    (samples_with(:derived_core_properties, "0027; Case_Ignorable"), "Cased"),
    (samples_with(:unicode_data, ""), "combining class 230"),
  )
  expect ucd.rules(incomplete) fails ucd.InvalidLine { problem: :missing_property(_), .. }
  expect failure_of(() => ucd.rules(incomplete)) is some(message)
    and message.contains("needs {name},")
}

test "files that give no letters or no marks are refused" {
  (lines, name) = each(("0027; Case_Ignorable", "Cased"), ("0041; Cased", "Case_Ignorable"))
  expect failure_of(() => ucd.words(samples_with(:derived_core_properties, lines)))
    == "titlecasing needs {name}, which the files give to no character"
}
