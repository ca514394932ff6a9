// The family relationships that every reader can work out, without being given a rule.
import ./series { Rule }
import ./syntax

// Nobody is assumed to be the parent of a spouse's child or of a sibling's sibling, since novels
// are full of step-parents and half-siblings.
const rule_texts = [
  "[A] is a sibling of [B] if [P] is a parent of [A] and [P] is a parent of [B]",
  "[A] is a grandparent of [B] if [A] is a parent of [P] and [P] is a parent of [B]",
  "[A] is an aunt or uncle of [B] if [A] is a sibling of [P] and [P] is a parent of [B]",
  "[A] is a cousin of [B] if [P] is a parent of [A] and [P] is a sibling of [Q] and [Q] is a parent of [B]",
  "[A] is a parent-in-law of [B] if [A] is a parent of [S] and [S] is a spouse of [B]",
  "[A] is a sibling-in-law of [B] if [A] is a sibling of [S] and [S] is a spouse of [B]",
]

pub const rules: List<Rule> =
  rule_texts.map(text => syntax.parse_rule(text) catch _ { panic("a family rule is misspelled") })
