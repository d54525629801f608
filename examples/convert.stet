// Converts a file by the Unicode Character Database, whose files are in a folder that you name.

import io
import lettercase { CaseTable, Language, Operation }
import lettercase/ucd

fn load(folder: Path) -> CaseTable {
  CaseTable(ucd.rules(ucd.Files {
    unicode_data: io.read_text("{folder}/UnicodeData.txt"),
    special_casing: io.read_text("{folder}/SpecialCasing.txt"),
    case_folding: io.read_text("{folder}/CaseFolding.txt"),
    derived_core_properties: io.read_text("{folder}/DerivedCoreProperties.txt"),
    prop_list: io.read_text("{folder}/PropList.txt"),
  }))
}

fn usage() -> u8 {
  Log.line("usage: convert UCD_FOLDER upper|lower|fold LANGUAGE FILE")
  2
}

fn main() -> u8 {
  [folder, operation_name, tag, file] = Env.args() else return usage()
  operation = Operation.from_name(operation_name) else return usage()
  io.write_stdout(load("{folder}").convert(operation, io.read_text("{file}"), Language(tag)))
  0
}
