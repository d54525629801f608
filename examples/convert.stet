// Converts a file by the Unicode Character Database, whose files are in a folder that you name.

import io
import lettercase { CaseTable, CharSet, Language }
import lettercase/ucd

type Command = upper | lower | fold | title

// Only folding ignores characters.
fn convert(
  folder: Path,
  command: Command,
  text: Str,
  language: Language,
  ignoring: CharSet,
) -> Text {
  files = ucd.Files {
    unicode_data: io.read_text("{folder}/UnicodeData.txt"),
    special_casing: io.read_text("{folder}/SpecialCasing.txt"),
    case_folding: io.read_text("{folder}/CaseFolding.txt"),
    derived_core_properties: io.read_text("{folder}/DerivedCoreProperties.txt"),
    prop_list: io.read_text("{folder}/PropList.txt"),
  }

  cases = CaseTable(ucd.rules(files))
  match command {
    :upper => cases.upper(text, language)
    :lower => cases.lower(text, language)
    :fold => cases.fold(text, language, ignoring)
    :title => cases.title(text, ucd.words(files).with_pair('i', 'j', Language("nl")), language)
  }
}

fn usage() -> u8 {
  Log.line("usage: convert UCD_FOLDER upper|lower|fold|title LANGUAGE FILE")
  Log.line("       convert UCD_FOLDER fold LANGUAGE FILE CHARACTERS_TO_IGNORE")
  2
}

fn main() -> u8 {
  args = Env.args()
  [folder, command_name, tag, file, ..] = args else return usage()
  command = Command.from_name(command_name) else return usage()
  ignoring = match args[4..] {
    [] => CharSet.of("")
    [chars] if command == :fold => CharSet.of(chars)
    else => return usage()
  }

  io.write_stdout(convert("{folder}", command, io.read_text("{file}"), Language(tag), ignoring))
  0
}
