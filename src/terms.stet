// What an aid office supplies: a student's need and costs, and the terms of each award.
import json { Json }
import unicode

pub type Usd = Decimal(2)
pub type Amount = Usd where it >= 0, "can't be negative"

pub data Cost { category: Text, amount: Amount }

pub data Award {
  name: Text,
  amount: Amount,
  pays_for: List<Text>? = none,  // The categories that it may pay. With none, it may pay any.
  excludes: List<Text> = [],     // The awards that it can't be combined with.
  reducible: Bool = false,       // If it isn't reducible, it's taken whole or not at all.
  minimum: Amount = 0,           // If it's taken, it can't be reduced below this.
  mandatory: Bool = false,       // The student can't turn it down.
}

pub data Student {
  need: Amount,
  costs: List<Cost>,
  awards: List<Award>,
  added: List<Award> = [],  // New awards, in the order in which they arrive.
}

pub Student is Json

// The least that the award can pay if it's taken.
pub fn Award.least(self) -> Amount {
  if @reducible { @minimum } else { @amount }
}

pub fn Award.may_pay(self, category: Str) -> Bool {
  categories = @pays_for else return true
  categories.has(category)
}

// An exclusion works both ways, whichever of the two awards states it.
pub fn Award.conflicts_with(self, other: Award) -> Bool {
  @excludes.has(other.name) or other.excludes.has(@name)
}

// A mistake in what the office supplied. An unknown name is refused and not skipped, since a
// misspelled exclusion would otherwise let two awards be combined against their terms.
pub type Mistake =
  | blank_name
  | repeated_cost(category: Text)
  | repeated_award(award: Text)
  | unknown_cost(award: Text, category: Text)
  | unknown_award(award: Text, excluded: Text)
  | excludes_itself(award: Text)
  | pays_for_nothing(award: Text)
  | minimum_above_amount(award: Text)
  | minimum_of_whole_award(award: Text)

pub Mistake is Shown {
  fn text(self) -> Text {
    match self {
      :blank_name => "an award or a cost has a blank name"
      :repeated_cost(category) => "the cost \"{category}\" is listed twice"
      :repeated_award(award) => "the award \"{award}\" is listed twice"
      :unknown_cost(award, category) =>
        "\"{award}\" pays for \"{category}\", which isn't one of the student's costs"
      :unknown_award(award, excluded) =>
        "\"{award}\" excludes \"{excluded}\", which isn't one of the student's awards"
      :excludes_itself(award) => "\"{award}\" excludes itself"
      :pays_for_nothing(award) =>
        "\"{award}\" has an empty pays_for; leave that out if it may pay any cost"
      :minimum_above_amount(award) => "\"{award}\" has a minimum that's more than its amount"
      :minimum_of_whole_award(award) => "\"{award}\" has a minimum, but isn't reducible"
    }
  }
}

pub spec fn have_distinct_names(awards: [Award]) -> Bool {
  every at, award in awards {
    every earlier in 0..at { awards[earlier].name != award.name }
  }
}

// No name is used twice, and no term is one that the rules would silently ignore.
pub spec fn is_well_formed(student: Student) -> Bool {
  awards = student.awards + student.added
  categories = student.costs.map(cost => cost.category)
  have_distinct_names(awards) and are_distinct(categories) and every award in awards {
    has_sound_terms(award, categories, awards.map(other => other.name))
  }
}

spec fn are_distinct(names: [Text]) -> Bool {
  every at, name in names {
    every earlier in 0..at { names[earlier] != name }
  }
}

spec fn has_sound_terms(award: Award, categories: [Text], names: [Text]) -> Bool {
  award.minimum <= (if award.reducible { award.amount } else { 0 })
    and (every name in award.excludes { name != award.name and names.has(name) })
    and if award.pays_for is some(payable) {
      not payable.is_empty() and every category in payable { categories.has(category) }
    }
}

// Fails with the first mistake in the student's file.
pub fn Student.validate(self) fails Mistake {
  claim if succeeds { is_well_formed(self) }

  awards = @awards + @added
  categories = @costs.map(cost => cost.category)
  names = awards.map(award => award.name)
  if (categories + names).any(name => unicode.trim(name).is_empty()) { fail Mistake.blank_name }
  if first_repeat(categories) is some(category) { fail Mistake.repeated_cost(category) }
  if first_repeat(names) is some(name) { fail Mistake.repeated_award(name) }
  for award in awards { award.validate(categories, names) }
}

fn Award.validate(self, categories: [Text], names: [Text]) {
  claim succeeds == has_sound_terms(self, categories, names)

  if @minimum > @amount { fail Mistake.minimum_above_amount(@name) }
  if @minimum > 0 and not @reducible { fail Mistake.minimum_of_whole_award(@name) }
  if @pays_for is some(payable) {
    if payable.is_empty() { fail Mistake.pays_for_nothing(@name) }
    for category in payable {
      if not categories.has(category) { fail Mistake.unknown_cost(@name, category) }
    }
  }

  for excluded in @excludes {
    if excluded == @name { fail Mistake.excludes_itself(@name) }
    if not names.has(excluded) { fail Mistake.unknown_award(@name, excluded) }
  }
}

// "Tuition" repeats "tuition ", since keeping both would let the same cost be paid twice.
fn first_repeat(names: [Text]) -> Text? {
  claim if result is none { are_distinct(names) }

  var seen = Set<Text>()
  for name in names {
    if not seen.add(unicode.name_key(name)) { return name }
  }

  none
}

// The awards that a student can choose from at one time, and what limits them.
pub data Offer { need: Amount, costs: List<Cost>, awards: List<Award> }

// Writes an amount for people, as in $1,250.00 or -$3.10.
pub fn dollars(amount: Usd) -> Text {
  sign = if amount < 0 { "-" } else { "" }
  "{sign}${amount.abs().text().with_commas()}"
}
