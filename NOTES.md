# Notes

## Open questions
- **What is "one agreement"?** It's taken to be one value that several features have to share, such
  as the number of a subject and its verb, or the case that a rule asks of a noun. A word with the
  wrong number and the wrong gender breaks two, even if one rule shares both.
- **What does it mean for a reading to "fit"?** It's taken as widely as a learner would: the words
  make a sentence under any reading of any of them, and by any rules. So "run" isn't a wrong choice
  in "the sheep runs", although that sentence was made with one sheep.

## Rules that must always hold
1. Every sentence that I'm given satisfies all of its agreement rules.
2. Trying a word never alters its dictionary entry.
3. I'm never told that a word is wrong when some reading of it fits.
4. Each wrong choice that I'm offered breaks exactly one agreement.
5. An explanation names the features that really clash, and where each came from.
6. A failed attempt allocates nothing, and leaves no mark behind.

## Other rules that a user would notice
- Spellings, names and values are compared byte for byte, so fold a learner's case and accents first.
- Any feature can be the broken agreement, including one such as a verb's kind of object.
- A wrong choice always has a reading of the blank's own category.
- A clash is explained against the sentence as it was generated or parsed, by the word's reading
  that breaks the fewest agreements. Several clashes come in the order of their first sides' paths.
- A value is credited to a rule if one states it, and otherwise to the nearest word that does.
- The generator picks among a category's rules and its different sets of features, and then among
  the words that have that set. So a rare form comes up about as often as a common one.
- A seed gives the same sentences, options and explanations as it did before the machine was tuned.
- A parse takes no steps for a phrase that the categories around it rule out. Whether a search gives
  up doesn't depend on what the machine remembers.
- Sentences are drawn independently, so one can come up twice.
- A feature may contain itself, through tags.
