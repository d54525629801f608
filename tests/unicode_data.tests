// Reads the simple mappings in UnicodeData.txt.

import lettercase { CaseTable, CharSet, Words }
import lettercase/ucd
import ./support/excerpt { cases }
import ./support/sample_files { samples, samples_with }

test "an empty column of UnicodeData.txt leaves its character alone" {
  expect cases.upper("IΑΣ\u{301}") == "IΑΣ\u{301}"
  expect cases.lower("iı\u{301}") == "iı\u{301}"
}

test "a simple titlecase mapping beats uppercase, and an empty one leaves it to apply" {
  (title, expected) = each(("01C5", "ǅ"), ("01C6", "ǆ"), ("", "Ǆ"))
  lines = "{samples.unicode_data}01C6;;Ll;0;L;;;;;N;;;01C4;;{title}\n"
  extended = CaseTable(ucd.rules(samples_with(:unicode_data, lines)))
  expect extended.title("ǆ", Words(CharSet.of("ǆ"), CharSet.of(""))) == expected
  expect extended.upper("ǆ") == "Ǆ"
}
