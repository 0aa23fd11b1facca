// The three grades that an area can have.
import json { Json }
import ./closure { Rule }
import ./codes { Code }

// The word alone, which is what a classification finds, and what a request or a reply has.
pub type Grade = approved | conditional | not_approved
pub Grade is Json

// A Grade that an officer has adopted, as it's stored. It's a type of its own so that an adoption
// has a rule just when it's conditional.
pub type Standing = approved | conditional(AdoptedRule) | not_approved

// The terms are a copy, so they stay in effect if the rule is changed or deleted.
pub data AdoptedRule { code: Code, terms: Rule }

pub fn Standing.grade(self) -> Grade {
  match self {
    :approved => :approved
    :conditional(_) => :conditional
    :not_approved => :not_approved
  }
}

pub fn Standing.terms(self) -> Rule? {
  claim if self is :conditional(rule) { result == rule.terms } else { result is none }

  if self is :conditional(rule) { rule.terms } else { none }
}
