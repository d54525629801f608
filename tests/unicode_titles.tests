// Titlecases names and headings by an excerpt of Unicode's files.

import lettercase { CaseTable, Language, TitleOptions }
import lettercase/ucd
import ./support/excerpt { cases, words }
import ./support/sample_files { samples }

fn title(text: Str, tag: Str = "") -> Text { cases.title(text, words, Language(tag)) }

test "titlecase isn't always uppercase" {
  expect title("\u{1c6}ungla \u{fb01}sh \u{1fb3}δω თბილისი")
    == "\u{1c5}ungla Fish \u{1fbc}δω თბილისი"
  expect title("\u{1c4}UNGLA") == "\u{1c5}ungla"
}

expect title("ΩΣ ΟΔΟΣ") == "Ως Οδος"
expect title("") == ""

test "words are made of cased characters and decimal digits, with ignorable ones skipped" {
  expect title("don't 'quote' JEAN-LUC 21ST e.g. 猫cat") == "Don't 'Quote' Jean-Luc 21st E.g. 猫Cat"
  expect title("\u{663}A ²a \u{345}a") == "\u{663}a ²A \u{345}A"
}

test "a letter that's neither cased nor case-ignorable splits a word" {
  expect title("n\u{1c0}uu O'BRIEN") == "N\u{1c0}Uu O'brien"
}

test "a digit is a letter only for titlecasing, and not for a final sigma" {
  expect title("1Σ ΩΣ1") == "1σ Ως1"
}

test "Turkish keeps its dots" {
  expect title("istanbul IRMAK DİYARBAKIR", "tr-TR") == "İstanbul Irmak Diyarbakır"
  expect title("istanbul", "en") == "Istanbul"
}

test "separate marks are capitalized with their letter" {
  expect title("e\u{301}COLE") == "E\u{301}cole"
  expect title("I\u{307}ZMİR", "tr") == "I\u{307}zmir"
  expect title("i\u{307}\u{300}R", "lt") == "I\u{300}r"
  expect title("α\u{345}δω") == "\u{391}\u{345}δω"
}

// The samples have no line for this character, so each case's line is the only one that maps it.
test "a separate iota subscript stays in a start, whichever line maps it" {
  (simple, special_casing) = each(
    ("0345;;Mn;240;NSM;;;;;N;;;0399;;0399", ""),
    ("0345;;Mn;240;NSM;;;;;N;;;0399;;", ""),
    ("", "0345; 0345; 0399; 0399;\n"),
    ("", "0345; 0345; 0399; 0399; el Not_More_Above;\n"),
  )
  unicode_data = "{samples.unicode_data}{simple}\n"
  edited = CaseTable(ucd.rules(ucd.Files { ..samples, unicode_data, special_casing }))
  expect edited.title("a\u{345}", words, Language("el")) == "A\u{345}"
  expect edited.upper("a\u{345}", Language("el")) == "A\u{399}"
}

test "the Dutch pair has to be named" {
  with_ij = words.with_pair('i', 'j', Language("nl"))
  expect cases.title("ijssel IJMUIDEN bijna i'j", with_ij, Language("nl-BE"))
    == "IJssel IJmuiden Bijna I'j"
  expect cases.title("ijssel", with_ij, Language("de")) == "Ijssel"
  expect title("ijssel", "nl") == "Ijssel"
}

test "a pair that's named in capitals doesn't match" {
  capitals = words.with_pair('I', 'J', Language("nl"))
  expect cases.title("ijssel IJSSEL", capitals, Language("nl")) == "Ijssel Ijssel"
}

test "a heading can keep its capitals, or have just its first word capitalized" {
  (options, expected) = each(
    (TitleOptions {}, "«The Nasa Years»"),
    (TitleOptions { first_word_only: true }, "«The nasa years»"),
    (TitleOptions { keep_rest: true }, "«The NASA Years»"),
    (TitleOptions { first_word_only: true, keep_rest: true }, "«The NASA years»"),
  )
  expect cases.title("«the NASA years»", words, options: options) == expected
}

test "a number can be the first word" {
  options = TitleOptions { first_word_only: true }
  expect cases.title("21st place", words, options: options) == "21st place"
}

expect title("tale of McDonald") == "Tale Of Mcdonald"
