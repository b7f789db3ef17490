// What a learner is told about a choice.

pub type Verdict =
  // Some reading of the word makes a good sentence.
  | fits
  // No reading does. These are the agreements that its closest reading breaks, one clash for each.
  | clashes(List<Clash>)
  // No reading does, and none is even of this category, which is the blank's.
  | wrong_category(Text)
  | unknown_word

// Two features that have to be equal, and aren't. If just one is the chosen word's, it's `first`.
// It may be that neither is, since a word can tie its neighbors' features together.
pub data Clash { first: Side, second: Side }

// A feature, as the word or rule that stated it calls it. It has no value if it's a group.
pub data Side { source: Source, path: Text, value: Text? }

pub type Source =
  // A word's position, counting from 0, and its spelling.
  | word(Int, Text)
  // A rule's name, and the category of the phrase or the part that it gives the feature to.
  | rule(Text, Text)

pub Verdict is Shown {
  fn text(self) -> Text {
    match self {
      :fits => "it fits"
      :clashes(clashes) => clashes.map(clash => clash.text()).join("; ")
      :wrong_category(category) => "it isn't of the category \"{category}\""
      :unknown_word => "it isn't in the dictionary"
    }
  }
}

pub Clash is Shown {
  fn text(self) -> Text { "{@first}, but {@second}" }
}

pub Side is Shown {
  fn text(self) -> Text {
    feature = if @value is some(value) { "{@path} = {value}" } else { "a group at {@path}" }
    match @source {
      :word(_, spelling) => "\"{spelling}\" has {feature}"
      :rule(name, category) => "the rule \"{name}\" gives its {category} {feature}"
    }
  }
}
