# Notes

## Open questions
None.

## Rules that must always hold
1. Every sentence that I'm given is of the category that I asked for, satisfies all of its agreement
   rules, and has at least one word and no more than I allowed. That's so for any category, however
   many dead ends the search meets.
2. Trying a word never alters its dictionary entry.
3. A failed attempt allocates nothing, in a parse too, and leaves no mark behind.
4. I'm never told that a word is wrong when some reading of it fits.
5. Each wrong choice that I'm offered breaks exactly one agreement, by a reading of the blank's own
   category.
6. An explanation names the features that really clash, and where each came from. A clash of plain
   values never blames a word that doesn't insist, when another that states the same value in that
   agreement does.
7. Idle features change neither how likely a sentence is, nor whether I get a sentence, a parse, a
   verdict, an exercise or a worksheet, unless my topic asks for them. They never change which wrong
   choices are drawn.
8. Words that have the same set of features come up equally often, however I wrote those features.
   - The generator picks among a category's rules and its different sets, and then evenly among the
     spellings that have that set. So a rare form comes up about as often as a common one.
   - Two sets are the same if they say the same, apart from idle features. It doesn't matter which of
     two tied paths has the value, and an empty group says nothing. Two paths that are tied aren't
     the same as two that just have equal values.
9. Every exercise on my worksheet keeps all the rules for a single exercise, and meets its topic, in
   its blank and in each wrong choice.
10. No sentence or prompt comes twice on a worksheet, and it's short only if nothing more could be
    added from the words that it may use. Another seed may still give a longer one.
11. Every word on my worksheet, in a sentence or among the options, is from my lesson.
    - A lesson has readings, and not spellings. So it's a reading with a listed lemma that has to
      stand in the sentence, meet the topic or break one agreement, and that a wrong choice's clash
      quotes. Only a listed lemma makes a word one of the answer's own forms.
    - Every reading counts toward whether a word fits or insists, even one outside the lesson.

## Other rules that a user would notice

### Spellings and features
- Spellings, lemmas, names and values are compared byte for byte, so fold a learner's case and
  accents first.
- Only ASCII spaces part words, so a spelling may have a no-break space in it.
- A feature may contain itself, through tags.
- A group clashes with a rule's plain value even if all that it holds is idle.

### Sentences
- Words are picked from left to right, or outward from a worksheet's blank, but one that couldn't be
  made to agree is then picked first. That lasts for the rest of the call.
- Outside a worksheet, sentences are drawn independently, so one can come up twice.

### Wrong choices and verdicts
- One agreement is one value that several features have to share, such as the number of a subject
  and its verb, the case that a rule asks of a noun, or a verb's kind of object. A word with the wrong
  number and the wrong gender breaks two, even if one rule shares both.
- Paths of a word that a rule or a tag ties are one agreement, so a mistake there is at both. The
  clash may quote either path, or two neighbors that the word ties together.
- After the answer's own forms, wrong choices are drawn from sets of words that have the same
  readings, apart from idle features. So a rare kind of mistake is offered about as often as a common
  one.
- A word of another category that doesn't fit is only told that, even if its category could stand
  there by another rule.
- A clash is explained against the sentence as it was generated or parsed, by the word's reading
  that breaks the fewest agreements. Several clashes come in the order of their first sides' paths.
  A sentence that's parsed again may be read another way, and so be explained differently.
- Whether a word insists is decided at the path that the clash would quote for it. A reading clashes
  there if it has another value or a group, or a plain value on the way to that path.

### Mistakes in a topic
- A word or a rule that was refused gives the grammar no names, values or lemmas for a topic to use.
- If a lesson has several unknown lemmas, the error names the first.

### The limit on steps
- A parse takes no steps for a phrase that the categories around it rule out.
- Whether a search gives up doesn't depend on what the machine remembers.
- The second search that `generate` starts, after more than sixteen dead ends, has a limit of its own.
- All that's done to find one exercise of a worksheet shares one limit, including the parses that
  show that it has a wrong choice. Its choices are then drawn as a single exercise's are. To show that
  nothing is left, the limit starts again each time that the search passes a sentence that the
  worksheet has, up to once for each word on the worksheet.
