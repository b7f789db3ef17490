// Generates practice sentences whose words agree, and explains where a learner's choice clashes.

pub module

import ./src/budget
import ./src/clash
import ./src/features
import ./src/grammar
import ./src/machine
import ./src/sentence
import ./src/topic

pub type Feature = features.Feature
pub type Value = features.Value
pub type FeatureError = features.FeatureError
pub type Part = grammar.Part
pub type GrammarBuilder = grammar.GrammarBuilder
pub type Grammar = grammar.Grammar
pub type GrammarError = grammar.GrammarError

pub type Machine = machine.Machine
pub type Sentence = sentence.Sentence
pub type Exercise = machine.Exercise
pub type WrongChoice = machine.WrongChoice
pub type Topic = topic.Topic
pub type TopicError = topic.TopicError
pub type Positive = machine.Positive
pub type UnknownCategory = machine.UnknownCategory
pub type NoSentence = machine.NoSentence
pub type NoWrongChoice = machine.NoWrongChoice
pub type GaveUp = budget.GaveUp

pub type Verdict = clash.Verdict
pub type Clash = clash.Clash
pub type Side = clash.Side
pub type Source = clash.Source

// Says that a feature has this value, as in has("number", "plural"). Here and below, a path may
// reach into groups, as "agreement.number" does.
pub fn has(path: Str, value: Str) -> Feature { Feature { path, value: :symbol(value) } }

// Says that a feature is made of other features.
pub fn group(path: Str, take inner: List<Feature>) -> Feature {
  Feature { path, value: :group(inner) }
}

// Says that a feature has the same value as each other one with this tag in the same word or rule.
// That value may be a whole group.
pub fn shares(path: Str, tag: Str) -> Feature { Feature { path, value: :tag(tag) } }

// Says that a rule has a word or a phrase of this category next, and what features it must have.
pub fn part(category: Str, take needs: List<Feature> = []) -> Part {
  Part { category, features: needs }
}
