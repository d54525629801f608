// Writes five generated files of full size into a folder.

import io
import ../../tests/support/full_size { FullSize }

fn main() {
  [folder] = Env.args() else panic("usage: write_ucd FOLDER")
  generated = FullSize()
  io.save("{folder}/UnicodeData.txt", generated.unicode_data)
  io.save("{folder}/SpecialCasing.txt", generated.special_casing)
  io.save("{folder}/CaseFolding.txt", generated.case_folding)
  io.save("{folder}/DerivedCoreProperties.txt", generated.derived_core_properties)
  io.save("{folder}/PropList.txt", generated.prop_list)
}
