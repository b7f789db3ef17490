# Reviews

## 2027-01-08, at b73b0f3
Two bugs, in which a call gives up although it has plenty to return. No sentence, choice or verdict
was found to be wrong.

**Tried,** from another project that imports the package:
- 155,000 random grammars against a new brute-force model, at up to four words. They had tags,
  groups, recursive rules and spellings of several lemmas, and a third had 60 to 135 categories.
  `generate`, whether `judge` accepts a word, and 385,000 worksheet exercises on random topics and
  lessons all matched, and no worksheet was short too soon. The model didn't check whom a clash blames.
- 500 random lessons and topics on the course, small lessons drawn until they ran out (up to 3,344
  exercises, in 2 s), and eight topics on the course with its glosses compared.
- Odd spellings (a NUL, "___", a no-break space, 15, 16 and 100,000 bytes), an empty text, `max_words`
  of 0 and 300, the largest count and `max_choices`, and README.md's example.
- One grammar with its verb first and last, and another with and without rules that carry glosses.

Each count below is of calls in a row on a new `Machine(seed: 1)`, with the default limits.

### Bug 1. `generate` and `worksheet` give up on a small grammar whose verb comes last
**Input.** There are 510 readings and two rules, and nothing is recursive. Every sentence has seven
words. Each reading has its own spelling.
- For each `agr.case` (nom, dat, acc, gen), each `agr.gen` (m, f, n) and each `agr.num` (sg, pl), add
  an article and then 20 nouns, whose `kind` is k0 to k19. A kind is a class, such as person or food.
- For i from 1 to 3 and each `num` (sg, pl), add a verb with `c1` = dat, `c2` = acc, `giver` = k0,
  `taker` = k0 and `gift` = k*i*.
- An NP is an article and a noun. All three share `agr`, and the NP shares `kind` with its noun.
- S is NP, NP, NP, verb. The first NP has `agr.case` = nom and the verb's `num`. The other two have
  its `c1` and `c2` as their cases. Their three kinds are its `giver`, `taker` and `gift`.

Call `generate` for S, or ask for 20 exercises on an article with `agr.case` = nom, practising
`agr.case`.

**The right answer** is a sentence, or 20 exercises, since there are 648. SPEC.md asks for endless
sentences. README.md says that two things make generating give up when there are some: a feature that
differs for each stem, and a huge `max_words`. Neither is so here.

**What it did.** 5 of 40 calls of `generate` failed with GaveUp, the first being the 16th. So did 10
worksheets of 10, and the first on each of the seeds 1 to 10.
- With the verb first, nothing failed, and a worksheet took about 1 ms.
- With just 15 kinds, 9 worksheets of 10 failed.
- With 1,200 more verbs, one for each giver, taker and those three gifts, 4 of 10 failed. A lesson of
  the original words then failed 10 times of 10.

### Bug 2. Idle glosses make a worksheet give up
**Input.** The words are the article "the", the N's "dog" (`num` = sg) and "dogs" (pl), both with
`gloss` = dog, and the verbs "runs" (sg) and "run" (pl). S is article, N, verb, and the last two share
`num`. Two rules make an N of two N's, with the second's `num`. Both carry the second's `gloss` up as
`gloss.head`. One carries the first's as `gloss.mod`, and the other as `gloss.owner`. Ask for 20
exercises on a verb, practising `num`.

**The right answer** is 20 exercises, as there are in under 1 ms if the same rules don't carry the
glosses. The glosses are idle, and the topic doesn't ask for them. So by rule 7 of NOTES.md they can't
decide whether I get a sentence, and README.md says that they may not change a worksheet.

**What it did.** 10 worksheets of 10 failed with GaveUp, at the default 12 words. With only the first
of the two rules and `max_words` of 15, 8 of 10 did. README.md admits such a limit for `exercise` and
`judge` alone, and its example has 20 words. Here 16 of 100 calls of `exercise` failed at 12.

### Known gaps, for the owner to decide
- **A worksheet that should be empty can give up,** so a teacher can't tell an impossible topic from
  a hard one. On the course, dative articles practising `agreement.case` do, with the lesson l, bab,
  kab, dab, mabar, su, e. Without "e" it's empty. Dative plural articles practising
  `agreement.gender` give up with no lesson at all. So did 2 of the 500 random lessons.
- **A reading that wasn't taught can empty a worksheet.** It's the open question in NOTES.md. If "See"
  is both a lake (m) and a sea (f), a lesson of ein and lake has no exercise on an article's gender.
