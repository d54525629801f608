// Folds a text with some of its characters left out, so that the result stays folded.

import ./char_set { CharSet }
import ./condition { without }
import ./fold_spec {
  FoldRequest, decoded, is_stable, rules_keep_their_output, text_decodes_to_its_chars,
}
import ./language { Language }
import ./rule_index { RuleIndex }

// Stability is a condition of the claim and not a `proved require`, since that on a `pub` function
// makes every user's release repeat the package's proofs.
pub fn fold_ignoring(index: RuleIndex, text: Str, language: Language, ignoring: CharSet) -> Text {
  spec request = FoldRequest { rules: index.rules, language, ignoring }
  claim if is_stable(index.rules) { result.bytes == request.expected(text.bytes) }

  once = index.convert(:fold, ignoring.removed_from(text), language)

  // A rule may have produced an ignored character, as İ does a dot above. Folding that text again
  // would change it, so it's done here. A third fold never changes anything.
  kept = ignoring.removed_from(once)
  proof text_decodes_to_its_chars(once)
  proof if is_stable(index.rules) {
    rules_keep_their_output(request, without(decoded(text.bytes), ignoring))
  }

  if kept == once { once } else { index.convert(:fold, kept, language) }
}
