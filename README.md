# agreement
This package makes practice exercises for a language course. You describe the language's words and
rules, with features such as number, gender and case. It makes sentences whose words agree, leaves one
word blank, and offers wrong choices that each break one agreement. When a learner picks a wrong word,
it says which features clash.

Some of that is proved and some is only tested. [How far you can trust it](#how-far-you-can-trust-it)
says which.

## A first exercise
Start a program and add the package to it. In place of DIR, give the full path of this folder.

```sh
stet new school tool empty
cd school
stet add DIR lessons/agreement
```

Put this in src/main.stet, and run it with `stet run`. It builds a grammar of four words and one rule.
It then asks a `Machine` for an exercise, and has it judge each option. The machine makes all the
random choices, so the same seed and the same calls give the same results.

```stet
import lessons/agreement { GrammarBuilder, Machine, group, has, part, shares }

fn main() {
  singular = group("agreement", [has("number", "singular"), has("gender", "moon")])
  plural = group("agreement", [has("number", "plural"), has("gender", "moon")])

  var builder = GrammarBuilder()
  builder.add_word("mira", "noun", [singular])
  builder.add_word("mires", "noun", [plural], lemma: "mira")
  builder.add_word("zorat", "verb", [has("subject.number", "singular")])
  builder.add_word("zorunt", "verb", [has("subject.number", "plural")], lemma: "zorat")

  // Features that have the same tag, which is "doer" here, share one value.
  builder.add_rule("clause", "sentence", [], [
    part("noun", [shares("agreement", "doer")]),
    part("verb", [shares("subject", "doer")]),
  ])

  grammar = builder.compile()
  var machine = Machine(seed: 1)
  exercise = machine.exercise(grammar, "sentence")
  Console.print("{exercise.prompt()} ({exercise.options.join(" / ")})")
  for choice in exercise.options {
    Console.print("{choice}: {machine.judge(exercise.sentence, exercise.position, choice)}")
  }
}
```

It prints:

```text
___ zorunt (mira / mires)
mira: "mira" has agreement.number = singular, but "zorunt" has subject.number = plural
mires: it fits
```

## A first worksheet
A worksheet is a list of exercises on one topic, with no repeats. This program asks for ten on the case
of dative articles, in a scrap of German. Run it in the same way.

```stet
import lessons/agreement { GrammarBuilder, Machine, Topic, has, part, shares }

fn main() {
  var builder = GrammarBuilder()
  builder.add_word("der", "article", [has("case", "nominative")])
  builder.add_word("den", "article", [has("case", "accusative")], lemma: "der")
  builder.add_word("dem", "article", [has("case", "dative")], lemma: "der")
  builder.add_word("Hund", "noun", [])
  builder.add_word("Mann", "noun", [])
  builder.add_word("sieht", "verb", [has("object", "accusative")])
  builder.add_word("hilft", "verb", [has("object", "dative")])

  // The subject is nominative, and the verb decides the case of its object.
  builder.add_rule("clause", "sentence", [], [
    part("article", [has("case", "nominative")]),
    part("noun"),
    part("verb", [shares("object", "governed")]),
    part("article", [shares("case", "governed")]),
    part("noun"),
  ])

  grammar = builder.compile()
  var machine = Machine(seed: 1)
  topic = Topic { category: "article", values: [has("case", "dative")], practised: "case" }
  for exercise in machine.worksheet(grammar, "sentence", 10, topic) {
    Console.print("{exercise.prompt()} ({exercise.options.join(" / ")}): {exercise.answer()}")
  }
}
```

It prints four exercises, since this grammar has no more on that topic:

```text
der Mann hilft ___ Mann (dem / den / der): dem
der Hund hilft ___ Hund (der / dem / den): dem
der Hund hilft ___ Mann (der / dem / den): dem
der Mann hilft ___ Hund (der / dem / den): dem
```

For a fuller language, with number, gender and case, see demo/velari.stet. To print some exercises and
a worksheet in it, run `stet run demo/main.stet` in this folder.

## Two slips that raise no error
**A misspelled feature name switches an agreement off.** A word that says nothing about a feature
agrees with anything. So if "dogs" has `agr.nmu` where you meant `agr.num`, the grammar still compiles,
"dogs runs" counts as a good sentence, and a learner who puts "dogs" in "___ runs" is told that it fits.
It helps to write each feature once and reuse it, as the first example does with `singular`.

**A topic that has a known name at the wrong path gives an empty worksheet.** Each name in a topic only
has to be somewhere in the grammar. So if your verbs have `agr.num`, and a topic asks for a value of
plain `num` or practises `num`, you get no exercises and no error. If a worksheet is empty when it
shouldn't be, check that the topic gives each path in full, as the blank's word would have it.

## Describing a language
Each word and phrase has a *category*, such as "noun" or "sentence", and you choose those names. One
spelling can have several *readings*, as "sheep" is both singular and plural. A *lemma* names the word
that several spellings are forms of, and is the spelling itself if you leave it out.

| Call | What it does |
|-|-|
| `has(path, value)` | Gives a feature a value. A path such as `"agreement.case"` reaches into groups. A feature that's left out agrees with anything. |
| `group(path, features)` | Nests features. |
| `shares(path, tag)` | Makes a feature equal to the others with that tag in the same word or rule. |
| `builder.add_word(spelling, category, features, lemma)` | Adds one reading of a word. Add a spelling again for each other reading. The forms of a word share a lemma. |
| `builder.add_rule(name, category, features, parts)` | Says that these parts, each a `part(category, features)`, make a phrase. Rules may be recursive. |
| `builder.compile()` | Returns a Grammar, which never changes and is cheap to copy. To go on adding to the builder, call it as `(copy builder).compile()`. |

A `GrammarError` refuses what can't be meant: features that contradict each other, a tag that's used
only once, a spelling that's empty or has a space, a rule with no parts, a category that no words
can make up, and rules of one part that lead in a circle.

## What you can ask a machine
A position counts the words of a sentence from 0. The numbers in parentheses are defaults.

| Call | What it returns |
|-|-|
| `machine.exercise(grammar, category)` | A sentence with a blank, up to `max_choices` (3) wrong choices, and the shuffled options. |
| `machine.worksheet(grammar, category, count, topic)` | A list of such exercises on one topic, with no repeats. See [Topics and lessons](#topics-and-lessons). |
| `machine.generate(grammar, category)` | A random sentence of one word to `max_words` (12). Any category will do, and each of its own words is a sentence. |
| `machine.parse(grammar, category, text)` | The sentence that you wrote or stored, or none if it isn't one. |
| `machine.wrong_choices(sentence, position)` | Wrong words for one place, each with its clash. Other forms of the right word come first. |
| `machine.judge(sentence, position, word)` | `:fits`, `:clashes(list)`, `:wrong_category(name)` or `:unknown_word`. |

A word fits if the sentence is good under any reading of any of its words, by any rules. A `Clash`
has two sides, each with a feature's path, its value, and the word or rule that stated it, so you
can word the explanation yourself.

Where the chosen word's plain value clashes with another, a rule that states the other is blamed.
Otherwise it's the nearest word that states it and *insists*, which means that none of its readings
in that category could take the chosen value. Of two as near, it's the left. So "these" in
"___ sheep runs" clashes with "runs". If no word insists, the nearest is named, although it has a
reading that would take the value, and only something else rules that reading out.

`NoSentence` means that no sentence is short enough, and `NoWrongChoice` that `max_sentences` (100)
in a row had nothing to ask. A search that runs past the machine's `max_steps` (ten million) fails
with `GaveUp`, and never guesses. See [What can still give up](#what-can-still-give-up-or-be-slow).

Words that have the same features come up equally often, whatever the order, the repeats or the names
of their tags, and whether you used paths or groups.

A word's feature is *idle* if no rule mentions it, or if rules only carry it from a part up to its
phrase, alone or inside a group, and nothing gives it a value or ties it to another part's. A *gloss*,
which gives a word's meaning, is usually idle, even if rules build a sentence's meaning from it. Idle
features are left out of words and rules when the grammar is compiled, so they change neither how likely
a sentence is, nor the steps that it takes to make or parse one, nor which wrong choices are drawn.

A feature isn't left out if a rule ties it, or a group that it's in, to any other feature of a part,
even one that no word has, or looks for features inside its value. Nor is it if the word has a tag of
its own under the same top name. Such a feature tells words apart when they're picked.

Keep one Machine and reuse it. It gets faster as it learns a grammar, and it remembers the last
eight. What it remembers changes no answer.

## Topics and lessons
A `Topic` says what a worksheet is about.

| A topic's part | What it asks for |
|-|-|
| `category` | The blank's category. |
| `values` (optional) | Values that the blank has, because its reading states them, or a rule or an agreement gives them to it. Merely not clashing isn't enough. Idle features count, so you can ask for a gloss. |
| `practised` (optional) | A path. Each wrong choice then has a reading that breaks just one agreement, at that path of the word or under it. It comes with that clash, even if `judge` would pick another reading that's as close. |
| `lesson` (optional) | A list of lemmas, in any order. The sentences, answers and wrong choices are made only from the readings that have them. Every form counts, and small words such as articles have to be listed too. |

`max_words` and `max_choices` are as for one exercise. No two exercises print the same sentence, or
the same prompt. A worksheet is only short, or empty, if no other exercise could be added to it.

A `TopicError` refuses a category that has no words of its own, values that contradict each other, a
tag, a path with an empty name, a name or a value that's nowhere in the grammar, and a lemma that no
word has. That's all checked against the whole grammar, so a lesson that can't meet its topic just
gives an empty worksheet.

A lesson doesn't change what's good grammar. A word isn't offered if it or a neighbor has a reading
outside the lesson that makes it fit. `judge` and `wrong_choices` still go by the whole dictionary,
even for a worksheet's sentence, so `judge` may explain a choice by a reading outside the lesson.

## What can still give up or be slow
A machine counts its work in *steps*, such as trying one word or rule. Running out of the default ten
million takes about a second. Each exercise of a worksheet has that many to be found in, and if they
run out, the whole call fails with `GaveUp`. You needn't know how many exercises there are, since going
through those that the worksheet already has doesn't use the steps up.

These are the cases that are known to give up, or to be slow.

**A sentence can be read in a great many ways.** Parsing it can give up if those ways differ in
features that aren't idle. So can exercises, worksheets and `judge`, since they parse too. That happened
with 20 words that could be grouped in any way, whose features recorded the grouping, and it took
190 MB. One rule that asks for part of such a feature is enough, even if your sentences never use it.

**A worksheet should be short or empty, but there's too much to rule out.** To be sure that nothing is
left, the machine has to try every way to put the rules and the sets of features together, though not
every spelling. It can give up if very many of those add no exercise. That may be because the blank
has no wrong choice, or because nothing gives it the topic's values, or because it's a sentence that
the worksheet already has, read in yet another way. Recursive rules are the usual cause, and then a
lower `max_words` helps. On the course that's described under [Speed](#speed), a worksheet on the
gender of dative plural articles gives up.

Some worksheets are seen to be empty at once, with no search:
- No word has an idle value that the topic asks for, or the practised path is idle.
- The lesson lacks a category that every sentence needs.
- The lesson's words all say the same at the practised path. This one does need a search if the grammar
  ties two paths of one word or phrase.

**Many words restrict each other, and few combinations agree, or none.** Any search can then give up.
One word that decides the others is no trouble, wherever it stands.

**`max_words` is huge, and the rules tend to grow a sentence without end.** Any search can then give
up, and can take gigabytes. So set it to the longest sentence that you want.

**The rules can tell all the words of a large category apart,** as they can once a rule names a gloss.
The words are then sometimes tried one by one, which takes milliseconds. That happens when a blank has
few wrong choices. It also happens when the few words that fit can't be looked up by a value, because a
rule ties two of a word's own features, or asks through a group that the word ties to another. It takes
longer still if thousands of words look wrong, and each has to be parsed, only to find that it fits.

## Speed
Most sentences and exercises take a few microseconds. To time them yourself, build a file in bench/, as
in `stet build bench/course.stet -o tmp/course`, and run it.

*The course* is an invented language of 20,000 stems, 127,000 readings and 30 rules, whose sentences
have about 11 words. bench/course.stet makes a day's material in it, which takes about 1 s on one core,
and 13 MB:

| Part | Time |
|-|-|
| Building the grammar | 0.06 s |
| 200,000 sentences | 0.25 s |
| 100,000 exercises, each parsed again and with every option judged | 0.7 s |

The size of the dictionary hardly matters. bench/main.stet gave these times, for sentences of six or
seven words:

| Dictionary | Building it | A sentence | An exercise |
|-|-|-|-|
| The demo's 101 readings | | 0.8 µs | 2.5 µs |
| A million readings | 0.4 s | 1 µs | 3.3 µs |
| A million, with a meaning feature for each stem | 0.7 s | 1 µs | 3.3 µs |

Some cases are slower. bench/idioms.stet times the first of these, and bench/unusual.stet the next two:

| Case | A sentence | An exercise |
|-|-|-|
| The course with ten idioms, which each name the glosses of a verb and a noun | 10 to 12 µs | 20 to 25 µs |
| The course, if a rule compares two words' glosses in three sentences of eight | 18 µs | 35 µs |
| A new machine's first call, in the demo's language | 5 µs | 12 µs |
| Three noun phrases of twenty kinds, and a verb that decides them | About 50 µs with the verb last, and under 5 µs with it first | |

A worksheet of 1,000 exercises on the course takes 10 to 20 ms, even if its topic is one noun's gloss.
Each call reads the dictionary once, which is 1 ms of that. With idioms or compared glosses it took 35
to 85 ms, but it can take seconds if its blanks have few wrong choices. With a lesson of fifty words,
it takes 10 to 17 ms either way.

The last exercises that a topic has are the slowest to find. Asking for too many took 0.6 s when there
were 20,736, and 10 to 18 s when there were about 250,000.

## How far you can trust it
What's *proved* has been shown to hold whenever a call gives an answer, for every grammar and every
seed. What's *only tested* has held in all the cases that were tried, which include many random
grammars.

These things are proved:
- When the machine tries one word or rule against some features, it accepts it just when they can agree.
  A try that fails leaves nothing behind to spoil the next.
- Every sentence has at least one word.
- A word of the dictionary is only called wrong after the machine has looked for a way to read the whole
  sentence with that word in it, and has found none.
- The options of an exercise are its answer and its wrong choices, and nothing else.
- No two exercises on a worksheet have the same sentence or the same prompt.

These matter just as much, and are only tested:
- Every sentence keeps all of its agreement rules.
- The machine never overlooks a way to read a sentence, so a wrong choice really is wrong.
- An explanation names the features that really clash, and blames the right word. Parts of that are
  proved, but not all.
- Every exercise on a worksheet meets its topic, and a worksheet is only short if nothing is left.

That a worksheet has only its lesson's words is checked on every call. The program would stop rather
than give you another word.

The rest of this section gives the details, for a programmer.

### What's proved
The proofs cover a single *attempt*, which tries one word or rule, and the steps from there to a
verdict. None shows that a whole search is right, to generate or to parse. Unless it's stated, they say
nothing of compiling a grammar, or of a call that gives up, panics or never ends.

**Sentences.** Every sentence has at least one word, whether it's generated, parsed or on a worksheet.
It's only tested that it has all of its words, no more than `max_words`, and the category that you
asked for.

**Trying a word or a rule.** An attempt works in scratch space, which holds the features that are known
so far. src/meaning.stet says what it means for features to agree, without any algorithm.
- An attempt succeeds just when the word or rule can agree with all that the scratch space already
  says, even if features contain themselves. It then says both, and nothing more.
- A failed attempt leaves the scratch space as it found it.
- An attempt allocates no memory, whether it's made to generate, to parse or to fill a blank. Nor does
  going back on a choice, or remembering a clash. Room is made when a search starts or a blank is
  opened, and after an attempt succeeds. Finding what a blank needs isn't covered.
- In a parse, a failed attempt at a rule's later part changes nothing in the table of phrases found so
  far, and a phrase whose attempts all fail adds nothing to it. That the loop around those attempts
  allocates nothing when one fails is only tested, by counting bytes.
- Every attempt has had room made for it, and stays inside that room.

Trying a word never alters its dictionary entry. That needs no proof, since a compiled grammar is
frozen, and the compiler refuses code that would change it.

**Remembering.** A machine keeps a record of how attempts came out, which is called its *memo*.
- The memo says that an attempt clashes just when it does, whether it runs it or looks it up.
  Generating and parsing keep that true, as long as a memo stays with one grammar. That a machine tells
  its grammars apart is only tested. So is a second record of clashes, by which it skips words without
  asking the memo.
- An attempt changes no outcome or result that the memo has already kept.
- A sentence that's made with the memo only takes a word or a rule that agrees with the memo's copy of
  what's asked of it. That the copy is faithful is only tested. This doesn't cover sentences made
  without the memo, which include a machine's first 32 in a grammar, those that meet more than
  sixteen dead ends, and all of a worksheet's.

**Accepting or refusing a word.**
- `judge` only says that a word fits if one of its readings meets all that the blank was found to
  need, or the parser found a sentence with that word's readings in that place.
- A word of the dictionary is only called wrong, by `judge`, `wrong_choices` or `exercise`, if the
  parser was given the sentence with that word in it and found no way to read it. That holds for
  remembered answers too. That the parser is right, in accepting or in refusing, is only tested.
- An exercise's options are its answer and its wrong choices, and nothing else. That no wrong choice
  is overlooked is only tested.
- Trying or explaining one word leaves the blank as it was for the next.

**Explaining.** Most blanks are *simple*, which means that they just need a value for each of a few
features. These are proved of a simple blank:
- A word is judged by its reading that breaks the fewest of those needs, and there's one clash for each
  that it breaks. A wrong choice breaks exactly one.
- A clash quotes the word's own value, and the other value from the word or rule that's blamed.
- Unless a rule was found to state that value, the blame goes to the nearest of the words that were
  found to state it and to insist, if there is one. Finding what the blank needs, which words and
  rules said so, and whether a word insists, is only tested.

A blank isn't simple if, for example, any word of its category has a tag, or two rules state the same
value for it. The features of the rest of the sentence are then worked out again in full. All that's
proved is that a reading clashes just when it can't agree with what was worked out. Counting and naming
those clashes is only tested.

**Worksheets.**
- No two exercises have the same sentence or the same prompt, and there are no more than you asked
  for. That there are enough, and that each blank meets the topic, is only tested.
- Each has at most `max_choices` wrong choices, and its options are just those and its answer. What's
  proved of a single exercise's wrong choices holds for these too. That there's at least one is
  checked on every call.
- For a simple blank, each clash is at the path that the choices were drawn for, or under it. That
  this is the topic's path is only tested.
- With a lesson, each word of a sentence and each wrong choice is a form of a listed lemma. That's
  checked on every call, against the grammar's table of forms. It's only tested that the table is
  right, and that a word is used in one of the lesson's readings.

**Leaving an idle feature out.** It's proved that a feature is never taken for idle in these cases:
- The word has a tag under the same top name.
- Rules can carry the feature up to one that gives it a value or features, or that ties it or its group
  to another feature of a part.

That proof starts from a tidied copy of each rule. It's only tested that the copy is faithful, that a
feature that's taken for idle never clashes, that every idle feature is found, and that just those are
left out. Leaving them out of rules is only tested.

### What's only tested
Two slower programs are kept to check the real one.

The first is a *model* of what features mean, which shares none of the machine's code
(src/model.tests). On random grammars, it confirms these things:
- Every generated sentence satisfies all of its agreement rules, and one is found if one exists.
  That's tried before and after a machine turns to its memo, and while the memo keeps filling up.
- A sentence of any category has all of its words and no more than `max_words`, and one of a single
  word is judged like any other. That's tried where categories have words of their own, beside rules
  that lead to many dead ends.
- A word fits just when some reading of the sentence does.
- The wrong choices are just the words that don't fit and that break one agreement.
- Both sides of a clash were really stated, have to be equal, and differ. Each broken agreement has
  a clash, which blames the right rule or word.
- In a whole exercise, the answer is the only option that fits the prompt. The others are as many
  wrong choices as were asked for or exist, and each has the clash that `judge` gives it.
- The same goes for a worksheet on a random topic, where each blank has the topic's values and each
  clash is at its path. If it's short, no row of words would make another exercise for it.
- It goes for a random lesson too, where each word has to be one of the lesson's readings, and a
  spelling often has others.
- Words and rules break as many agreements without their idle features as with them.

The second is a *plain version* of the machine (src/plain). It finds a word's idle features in its own
way, keeps each rule as it was written, remembers nothing and makes no worksheets.
- On random grammars, the same seed has to give the same sentences, options and explanations in both.
  Where a sentence can be parsed in several ways, the plain version borrows the real one's compiled
  rules to pick among them.
- The real machine has to give a verdict whenever the plain one does, at the same limit on steps,
  unless a rule keeps a *marker*. Compiling may leave one in a group that it has emptied, which can
  cost a parse more steps. In such a grammar, and for `parse` in any grammar, answers are only compared
  if the plain version has enough steps for both forms of the rules.
- test/course.sh checks all that the full course prints against what the plain version printed.

Other tests change something that shouldn't matter, in a random grammar:
- Adding idle features, and rules that carry them, has to leave each sentence, parse, verdict, exercise,
  worksheet and failure as it was, at any limit.
- Rewording a word's features has to leave each sentence and its options as they were.
- What a machine remembers may not change a worksheet.
- A lesson of every lemma has to give the same worksheet as no lesson. It may be empty where having no
  lesson gives up.

A small limit on steps has to be enough to find a word that decides the others, to find one that's named
among thousands, and to finish a short worksheet. test/idioms.sh checks the course's speed with idioms,
and test/readme.sh runs the two programs on this page.

### What's checked on every call
The program stops with a panic if one of these is false:
- An attempt's program is well formed, and the place that it's tried at exists. It's proved that
  nothing else can make the interpreter's attempt panic.
- A wrong choice is explained by exactly one clash, even if its blank isn't simple.
- A blank that a worksheet's search has picked gets at least one wrong choice.
- Each word that's drawn for a worksheet is one of its lesson's.
- Other indexes are in range. That includes your position in a sentence.

## Finding your way in the code
agreement.stet lists all that a program can use, and src/machine.stet is the place to start reading.

**Compiling.** src/grammar.stet turns each word and rule into a small program, with one instruction for
each feature (src/bytecode.stet). It leaves idle features out of words (src/visible.stet) and rules
(src/carried.stet), so that words and phrases that differ only in those are tried as one. Each category
gets a menu of its words and rules (src/menu.stet), and a large menu can be searched by value
(src/index.stet). src/written.stet leads back to what the author wrote.

**Trying a word or a rule.** Its program writes marks in scratch space (src/cells.stet). When an attempt
fails, lowering a few counts expires all its marks at once (src/marks.stet). Each different attempt is
run once and remembered (src/memo.stet), except where that doesn't pay (src/unifier.stet).

**Making a sentence.** src/generator.stet picks words from left to right, and goes back when it meets a
dead end. After sixteen of those, src/trees.stet takes over. It's slower, but it moves a phrase that
couldn't be made ahead of the others (src/agenda.stet).

**Judging a word.** src/blank.stet finds what a blank needs, by following its features through the
sentence (src/wires.stet), or else by running the whole sentence again (src/replay.stet). Before a word
is called wrong, the parser looks for any other way to read the sentence (src/chart.stet).

**Making a worksheet.** It starts from the words that could answer the topic (src/answers.stet), and
guides src/trees.stet to build each sentence outward from its blank (src/topic_trees.stet).
src/worksheet.stet goes through the results (src/frames.stet) until it has enough. A lesson gives it
smaller menus to draw from (src/lesson.stet).

**Tests.** A module's own tests lie beside it, and those that span several calls are in tests/. They
share the grammars and helpers in src/samples. To run every check, use `stet prove --thorough` and then
`stet test --thorough --scripts`.
