# Reviews
Bugs 1 to 4 below have since been fixed, and so has the last gap of the second review.

## 2027-01-08, at b73b0f3
Two bugs, in which a call gives up although it has plenty to return. No sentence, choice or verdict
was found to be wrong.

**Tried,** from another project that imports the package:
- 155,000 random grammars against a new brute-force model, at up to four words. They had tags,
  groups, recursive rules and spellings of several lemmas, and a third had 60 to 135 categories.
  `generate`, whether `judge` accepts a word, and 385,000 worksheet exercises on random topics and
  lessons all matched, and no worksheet was short too soon. The model didn't check whom a clash blames.
- 500 random lessons and topics on the course, small lessons drawn until they ran out (up to 3,344
  exercises, in 2 s), and eight topics on the course with its glosses compared.
- Odd spellings (a NUL, "___", a no-break space, 15, 16 and 100,000 bytes), an empty text, `max_words`
  of 0 and 300, the largest count and `max_choices`, and README.md's example.
- One grammar with its verb first and last, and another with and without rules that carry glosses.

Each count below is of calls in a row on a new `Machine(seed: 1)`, with the default limits.

### Bug 1. `generate` and `worksheet` give up on a small grammar whose verb comes last
**Input.** There are 510 readings and two rules, and nothing is recursive. Every sentence has seven
words. Each reading has its own spelling.
- For each `agr.case` (nom, dat, acc, gen), each `agr.gen` (m, f, n) and each `agr.num` (sg, pl), add
  an article and then 20 nouns, whose `kind` is k0 to k19. A kind is a class, such as person or food.
- For i from 1 to 3 and each `num` (sg, pl), add a verb with `c1` = dat, `c2` = acc, `giver` = k0,
  `taker` = k0 and `gift` = k*i*.
- An NP is an article and a noun. All three share `agr`, and the NP shares `kind` with its noun.
- S is NP, NP, NP, verb. The first NP has `agr.case` = nom and the verb's `num`. The other two have
  its `c1` and `c2` as their cases. Their three kinds are its `giver`, `taker` and `gift`.

Call `generate` for S, or ask for 20 exercises on an article with `agr.case` = nom, practising
`agr.case`.

**The right answer** is a sentence, or 20 exercises, since there are 648. SPEC.md asks for endless
sentences. README.md says that two things make generating give up when there are some: a feature that
differs for each stem, and a huge `max_words`. Neither is so here.

**What it did.** 5 of 40 calls of `generate` failed with GaveUp, the first being the 16th. So did 10
worksheets of 10, and the first on each of the seeds 1 to 10.
- With the verb first, nothing failed, and a worksheet took about 1 ms.
- With just 15 kinds, 9 worksheets of 10 failed.
- With 1,200 more verbs, one for each giver, taker and those three gifts, 4 of 10 failed. A lesson of
  the original words then failed 10 times of 10.

### Bug 2. Idle glosses make a worksheet give up
**Input.** The words are the article "the", the N's "dog" (`num` = sg) and "dogs" (pl), both with
`gloss` = dog, and the verbs "runs" (sg) and "run" (pl). S is article, N, verb, and the last two share
`num`. Two rules make an N of two N's, with the second's `num`. Both carry the second's `gloss` up as
`gloss.head`. One carries the first's as `gloss.mod`, and the other as `gloss.owner`. Ask for 20
exercises on a verb, practising `num`.

**The right answer** is 20 exercises, as there are in under 1 ms if the same rules don't carry the
glosses. The glosses are idle, and the topic doesn't ask for them. So by rule 7 of NOTES.md they can't
decide whether I get a sentence, and README.md says that they may not change a worksheet.

**What it did.** 10 worksheets of 10 failed with GaveUp, at the default 12 words. With only the first
of the two rules and `max_words` of 15, 8 of 10 did. README.md admits such a limit for `exercise` and
`judge` alone, and its example has 20 words. Here 16 of 100 calls of `exercise` failed at 12.

### Known gaps, for the owner to decide
- **A worksheet that should be empty can give up,** so a teacher can't tell an impossible topic from
  a hard one. On the course, dative articles practising `agreement.case` do, with the lesson l, bab,
  kab, dab, mabar, su, e. Without "e" it's empty. Dative plural articles practising
  `agreement.gender` give up with no lesson at all. So did 2 of the 500 random lessons.
- **A reading that wasn't taught can empty a worksheet.** It's the open question in NOTES.md. If "See"
  is both a lake (m) and a sea (f), a lesson of ein and lake has no exercise on an article's gender.

## 2027-01-08, at a1def5e
Two more bugs, in how often a word comes up and in how long a sentence takes. Again no sentence,
choice or verdict was found to be wrong. The code is the same as in the review above.

**Tried,** from another project that imports the package:
- Longer sentences and whom a clash blames, against another new model. 14,000 exercises of five to
  eight words, from 3,500 random grammars, had 37,000 wrong choices and 280,000 verdicts. All matched,
  down to each clash's text. 6,200 were from worksheets. The model gave up on 500 of the grammars,
  part way, as too ambiguous.
- How often each word comes up, and the same features written in another order.
- 459 topics on a copy of the course, with and without its lesson, and a worksheet of 100,000.
- Verbs with lists of objects, relative clauses and left-recursive rules, at up to 100 words.
- Twelve grammars by turns on one machine, against a new machine each time, also after giving up.
- Words of 32, 33 and 200 features, a chain of 2,000 rules and a lemma of 200,000 forms. With one
  spelling of 10,000 readings, `exercise` ran past 100 s, but no real language has that.

The bugs' counts and times are of calls in a row on a new `Machine(seed: 1)`, with the default limits.

### Bug 3. A word whose features are written in another order crowds out the rest
**Input.** The articles are "le" (`num` = sg, `gen` = m) and "la" (sg, f). Add 999 nouns with
`[has("num", "sg"), has("gen", "m")]`, and then the noun "odd" with
`[has("gen", "m"), has("num", "sg")]`. S is an article and a noun, which share `num` and `gen`. Call
`generate` 10,000 times.

**The right answer** has "odd" about 10 times. All 1,000 nouns have the same set of features, and
NOTES.md says that the generator picks "evenly among the spellings that have that set". Nothing tells
an author that the order matters.

**What it did.** "odd" was in 5,021 sentences. Written like the others, it was in 6.
- It was on 100 of 100 worksheets of ten exercises on the article's `gen`, against 1 of 100.
- Stating a feature twice, as in `num`, `gen`, `num`, does the same.
- On the course, one added noun whose `agreement` is gender = sun, number = singular, case =
  nominative was in 2,064 sentences of 10,000, among 12,000 stems. With number first, it was in none.

### Bug 4. A few idioms make the course take minutes
**Input.** To bench/language.stet's grammar, add ten rules that each make a "verb phrase" of a verb
and a noun. The phrase shares `subject` with the verb, the noun has `agreement.case` = accusative, and
the rule gives each part a `gloss`. The pairs are "to mab" and "bab", "to fed" and "kab", and likewise
vef pab, pig vab, kok feb, bul meb, sum seb, map bib, fer kib and ves pib. Call `generate` for
"sentence" 30,000 times.

**The right answer** takes a second or two. README.md lists the slow cases, and gives 30 to 45 µs for
a sentence "if a rule compares the course's glosses". Each idiom has words that meet it.

**What it did.** It took 226 s, which is 7.5 ms for a sentence. With just the first idiom it took
76 s, and with none 0.03 s. It only had README.md's speed, at 0.8 s, when the ten rules made a
category that no sentence uses, as bench/unusual.stet's do. On the copy of the course, an exercise
took 8 ms, and a worksheet of 1,000 took 6 s.

### Known gaps, for the owner to decide
- **A misspelled feature name gives bad sentences, with no warning.** If "dogs" has `nmu` = pl in
  place of `num`, 22 sentences of 100 are "dogs runs". The name just counts as idle.
- **A topic with a name at the wrong path is empty, with no error.** README.md's own example, `case` =
  dative, is so on the course, whose path is `agreement.case`. So is `agreement.case` = plural.
- **A learner can be told of a mistake that they didn't make.** Let "sheep" be sg or pl, and of the
  third person. In "sheep are", "is" fits. But "am" is told `"am" has num = sg, but "sheep" has num =
  pl`, as well as its real mistake of person.
- **A mistake of case can be called one of category.** If a second rule takes a nominative pronoun as
  the subject, "he" fits in place of "sheep" in "sheep is". "him" is only told that it isn't a noun.
- **A worksheet that should be short or empty can give up with no recursion or ambiguity,** which are
  the causes that README.md names. Take 12 articles and 12 nouns that agree in pairs, by two numbers
  and six classes, and an S of four such NPs. Asking for all 20,736 exercises on the article's number
  takes 0.4 s. Asking for 20,737 fails with GaveUp and returns none, on each of three seeds.
