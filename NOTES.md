# Notes

## Open questions
- **What is "one agreement"?** It's taken to be one value that several features have to share, such
  as the number of a subject and its verb, or the case that a rule asks of a noun. A word with the
  wrong number and the wrong gender breaks two, even if one rule shares both.
- **What does it mean for a reading to "fit"?** It's taken as widely as a learner would: the words
  make a sentence under any reading of any of them, and by any rules. So "run" isn't a wrong choice
  in "the sheep runs", although that sentence was made with one sheep.

## Rules that must always hold
1. Every sentence that I'm given satisfies all of its agreement rules.
2. Trying a word never alters its dictionary entry.
3. I'm never told that a word is wrong when some reading of it fits.
4. Each wrong choice that I'm offered breaks exactly one agreement.
5. An explanation names the features that really clash, and where each came from.
6. A failed attempt allocates nothing, and leaves no mark behind.
