# agreement
A package that generates practice sentences whose words agree, offers wrong choices that each break
one agreement, and explains where a learner's choice clashes. You describe a language's words and
rules by nested features, and a small bytecode machine unifies them.

Add it with `stet add DIR lessons/agreement`, where DIR is this folder.

```stet
import lessons/agreement { GrammarBuilder, Machine, group, has, part, shares }

fn main() {
  singular = group("agreement", [has("number", "singular"), has("gender", "moon")])
  plural = group("agreement", [has("number", "plural"), has("gender", "moon")])

  var builder = GrammarBuilder()
  builder.add_word("mira", "noun", [singular])
  builder.add_word("mires", "noun", [plural], lemma: "mira")
  builder.add_word("zorat", "verb", [has("subject.number", "singular")])
  builder.add_word("zorunt", "verb", [has("subject.number", "plural")], lemma: "zorat")

  // Features that have the same tag, which is "doer" here, share one value.
  builder.add_rule("clause", "sentence", [], [
    part("noun", [shares("agreement", "doer")]),
    part("verb", [shares("subject", "doer")]),
  ])

  grammar = builder.compile()
  var machine = Machine(seed: 1)
  exercise = machine.exercise(grammar, "sentence")
  Console.print("{exercise.prompt()} ({exercise.options.join(" / ")})")
  for choice in exercise.options {
    Console.print("{choice}: {machine.judge(exercise.sentence, exercise.position, choice)}")
  }
}
```
```text
___ zorunt (mira / mires)
mira: "mira" has agreement.number = singular, but "zorunt" has subject.number = plural
mires: it fits
```

demo/main.stet prints some exercises and a worksheet in a fuller language, with number, gender and
case, which demo/velari.stet defines. Build it with `stet build demo/main.stet -o tmp/demo`.

## Describing a language
| Call | What it does |
|-|-|
| `has(path, value)` | Gives a feature a value. A path such as `"agreement.case"` reaches into groups. A feature that's left out agrees with anything. |
| `group(path, features)` | Nests features. |
| `shares(path, tag)` | Makes a feature equal to the others with that tag in the same word or rule. |
| `builder.add_word(spelling, category, features, lemma)` | Adds one reading of a word. Add a spelling again for each other reading. The forms of a word share a lemma. |
| `builder.add_rule(name, category, features, parts)` | Says that these parts, each a `part(category, features)`, make a phrase. Rules may be recursive. |
| `builder.compile()` | Returns a Grammar, which never changes and is cheap to copy. To go on adding to the builder, call it as `(copy builder).compile()`. |

A `GrammarError` refuses what can't be meant: features that contradict each other, a tag that's used
only once, a spelling that's empty or has a space, a rule with no parts, a category that no words
can make up, and rules of one part that lead in a circle.

## Using it
| Call | What it returns |
|-|-|
| `machine.exercise(grammar, category)` | A sentence with a blank, up to `max_choices` (3) wrong choices, and the shuffled options. |
| `machine.worksheet(grammar, category, count, topic)` | A list of such exercises on one topic, with no repeats. See [Worksheets](#worksheets). |
| `machine.generate(grammar, category)` | A random sentence of one word to `max_words` (12). Any category will do, and each of its own words is a sentence. |
| `machine.parse(grammar, category, text)` | The sentence that you wrote or stored, or none if it isn't one. |
| `machine.wrong_choices(sentence, position)` | Wrong words for one place, each with its clash. Other forms of the right word come first. |
| `machine.judge(sentence, position, word)` | `:fits`, `:clashes(list)`, `:wrong_category(name)` or `:unknown_word`. |

A word fits if the sentence is good under any reading of any of its words, by any rules. A `Clash`
has two sides, each with a feature's path, its value, and the word or rule that stated it, so you
can word the explanation yourself.

Where the chosen word's plain value clashes with another, a rule that states the other is blamed.
Otherwise it's the nearest word that states it and *insists*, which means that none of its readings
in that category could take the chosen value. Of two as near, it's the left. So "these" in
"___ sheep runs" clashes with "runs". If no word insists, the nearest is named, although it has a
reading that would take the value, and only something else rules that reading out.

`NoSentence` means that no sentence is short enough, and `NoWrongChoice` that `max_sentences` (100)
in a row had nothing to ask. A search that runs past the machine's `max_steps` (ten million) fails
with `GaveUp`, and never guesses. See [What can still give up](#what-can-still-give-up-or-be-slow).

Words that have the same features come up equally often, whatever the order, the repeats or the names
of their tags, and whether you used paths or groups.

A word's feature is *idle* if no rule mentions it, or if rules only carry it from a part up to its
phrase, alone or inside a group, and nothing gives it a value or ties it to another part's. A gloss
usually is, even if rules build a sentence's meaning from it. Idle features are left out of words and
rules when the grammar is compiled, so they change neither how likely a sentence is, nor the steps
that it takes to make or parse one, nor which wrong choices are drawn.
A feature isn't left out if a rule ties it, or a group that it's in, to any other feature of a part,
even one that no word has, or looks for features inside its value. Nor is it if the word has a tag of
its own under the same top name. Such a feature tells words apart when they're picked.

Keep one Machine and reuse it. It gets faster as it learns a grammar, and it remembers the last
eight. What it remembers changes no answer.

## Worksheets
```stet
topic = Topic { category: "article", values: [has("case", "dative")], practised: "case" }
exercises = machine.worksheet(grammar, "sentence", 20, topic)
```
| A topic's part | What it asks for |
|-|-|
| `category` | The blank's category. |
| `values` (optional) | Values that the blank has, because its reading states them, or a rule or an agreement gives them to it. Merely not clashing isn't enough. Idle features count, so you can ask for a gloss. |
| `practised` (optional) | A path. Each wrong choice then has a reading that breaks just one agreement, at that path of the word or under it. It comes with that clash, even if `judge` would pick another reading that's as close. |
| `lesson` (optional) | A list of lemmas, in any order. The sentences, answers and wrong choices are made only from the readings that have them. Every form counts, and small words such as articles have to be listed too. |

`max_words` and `max_choices` are as for one exercise. No two exercises print the same sentence, or
the same prompt. A worksheet is only short, or empty, if no other exercise could be added to it.

A `TopicError` refuses a category that has no words of its own, values that contradict each other, a
tag, a path with an empty name, a name or a value that's nowhere in the grammar, and a lemma that no
word has. That's all checked against the whole grammar, so a lesson that can't meet its topic just
gives an empty worksheet.

A lesson doesn't change what's good grammar. A word isn't offered if it or a neighbor has a reading
outside the lesson that makes it fit. `judge` and `wrong_choices` still go by the whole dictionary,
even for a worksheet's sentence, so `judge` may explain a choice by a reading outside the lesson.

Each exercise has `max_steps` to be found in, and if they run out, the whole call fails with `GaveUp`.
You needn't know how many there are, since going through those that the worksheet already has doesn't
use the steps up. It's empty at once if no word has an idle value that you ask for, or if the
practised path is idle. The same goes for a lesson that lacks a category that every sentence needs.
It goes for one whose words all say the same at the practised path too, unless the grammar ties two
paths of one word or phrase.

## What can still give up or be slow
Running out of the default steps takes about a second.
- **A parse, if a sentence has a great many readings that differ in features that aren't idle.**
  Exercises, worksheets and `judge` parse too. That happened with 20 words that could be bracketed in
  any way, whose features recorded the brackets, and it took 190 MB. One rule that asks for part of
  such a feature is enough, even if your sentences never use it.
- **A worksheet that should be short or empty, if very many trees add nothing to it.** Showing that
  nothing is left takes trying every tree of rules and sets of features, though not every spelling.
  A tree adds nothing if its blank has no wrong choice, or only fails to clash with the topic's values,
  or if it reads a sentence in yet another way. Recursive rules are the usual cause, and then a lower
  `max_words` helps. On the course, dative plural articles practising gender give up.
- **Any search, if many words restrict each other and few combinations agree, or none.** One word that
  decides the others is no trouble, wherever it stands.
- **Any search, if `max_words` is huge and the rules tend to grow a sentence without end.** That can
  take gigabytes, so set it to the longest sentence that you want.
- **A large category whose stems all differ to the rules,** as they do once a rule names a gloss, is
  sometimes tried word by word, which takes milliseconds. That's when a blank has few wrong choices, or
  when the few words that fit can't be looked up by a value, as when a rule ties two of a word's own
  features, or asks through a group that the word ties to another. It takes longer still if thousands
  of near misses each have to be parsed, only to find that they fit.

## How it works
Each word and rule is compiled to a program, with one instruction for each feature
(src/bytecode.stet). Running it writes scratch marks on cells (src/cells.stet). When an attempt
fails, lowering a few counts expires all its marks at once (src/marks.stet). The generator
backtracks over those attempts. Before a word is called wrong, a chart parser looks for any other
way to read the sentence. A worksheet starts from the words that could answer its topic
(src/answers.stet), and builds each sentence outward from its blank (src/trees.stet). A
lesson gives it smaller tables of words to draw from (src/lesson.stet).

In a worksheet's search, a phrase that couldn't be made is moved ahead of the others
(src/agenda.stet). The generator goes from left to right, and turns to that search after sixteen dead
ends. Both look a large category's words up by their values (src/index.stet).

Three things keep it from doing the same work twice:
- Words are tried as one if they differ only in idle features (src/visible.stet), and so are parsed
  phrases (src/carried.stet).
- Each different attempt is run once, and its outcome is remembered (src/memo.stet). Where that
  doesn't pay, the generator uses the scratch marks alone (src/unifier.stet).
- What a blank needs is found by following its features through the sentence, by steps that are
  also run once and remembered (src/wires.stet). Where features are tied in a way that those steps
  can't describe, the whole sentence is run again (src/replay.stet).

## Speed
bench/course.stet makes a day's material for a language of 20,000 stems, 127,000 readings and 30
rules, whose sentences have about 11 words. It takes about 1 s on one core, and 13 MB:

| Part | Time |
|-|-|
| Building the grammar | 0.06 s |
| 200,000 sentences | 0.25 s |
| 100,000 exercises, each parsed again and with every option judged | 0.7 s |

bench/main.stet gave these times, for sentences of six or seven words:

| Dictionary | Building it | A sentence | An exercise |
|-|-|-|-|
| The demo's 101 readings | | 0.8 µs | 2.5 µs |
| A million readings | 0.4 s | 1 µs | 3.3 µs |
| A million, with a meaning feature for each stem | 0.7 s | 1 µs | 3.3 µs |

bench/idioms.stet adds ten idioms to the course, each of which names the glosses of a verb and a noun.
No two stems are then alike, and a sentence takes 10 to 12 µs and an exercise 20 to 25 µs.

bench/unusual.stet has the other slow cases. A new machine takes 5 µs for its first sentence in the
demo's language, and 12 µs for its first exercise. If three of the course's sentences in eight have
two words whose glosses a rule compares, a sentence takes 18 µs and an exercise 35 µs.

A sentence whose deciding word comes late takes longer too. With three noun phrases of twenty kinds,
it took about 50 µs with their verb last, and under 5 µs with it first.

A worksheet of 1,000 exercises on the course takes 10 to 20 ms, even on one noun's gloss. Each call
reads the dictionary once, which is 1 ms of that. With idioms or compared glosses it took 35 to 85 ms,
but it can take seconds if its blanks have few wrong choices. With a lesson of fifty words, it takes
10 to 17 ms either way. The last exercises that a topic has are the slowest to find. Asking for too
many took 0.6 s when there were 20,736, and 10 to 18 s when there were about 250,000.

## What's proved
The proofs cover a single *attempt*, which tries one word or rule, and the steps from there to a
verdict. None shows that a whole search is right, to generate or to parse. So two main rules are only
tested: a sentence satisfies all of its rules, and no reading of a wrong choice fits. Unless it's
stated, the proofs say nothing of compiling a grammar, or of a call that gives up, panics or never ends.

**Sentences.** Every sentence has at least one word, whether it's generated, parsed or on a worksheet.
It's only tested that it has all of its words, no more than `max_words`, and the category that you
asked for.

**Unifying.** src/meaning.stet says what it means for features to agree, without any algorithm.
- An attempt succeeds just when the word or rule can agree with all that the cells already say,
  even if features contain themselves. The cells then say both, and nothing more.
- A failed attempt leaves every cell and mark as it found them.
- Trying a word or a rule allocates nothing, whether to generate, to parse or to fill a blank, and
  nor does backtracking or remembering a clash. Room is made when a search starts or a blank is
  opened, and after an attempt succeeds. Finding what a blank needs isn't covered.
- In a parse, a failed attempt at a rule's later part leaves the chart as it was, and a phrase whose
  attempts all fail adds nothing to it. That the loop around those attempts allocates nothing when
  one fails is only tested, by counting bytes.
- Every attempt has had room made for it, and stays inside that room.

**Remembering.** The *memo* is a machine's record of how attempts came out.
- The memo says that an attempt clashes just when it does, whether it runs it or looks it up.
  Generating and parsing keep that true, as long as a memo stays with one grammar. A machine tells
  grammars apart by a digest, which is only tested. So is a second record of clashes, by which the
  generator skips words without asking the memo.
- An attempt changes no outcome or result that the memo has already kept.
- When the generator uses the memo, it only takes a word or a rule that agrees with the memo's copy
  of what's asked of it. That the copy is faithful is only tested. This doesn't cover sentences made
  without the memo, which include a machine's first 32 in a grammar, those that meet more than
  sixteen dead ends, and all of a worksheet's.

**Accepting or refusing a word.**
- `judge` only says that a word fits if one of its readings meets all that the blank was found to
  need, or the parser found a sentence with that word's readings in that place.
- A word of the dictionary is only called wrong, by `judge`, `wrong_choices` or `exercise`, if the
  parser was given the sentence with that word in it and found no way to read it. That holds for
  remembered answers too. That the parser is right, in accepting or in refusing, is only tested.
- An exercise's options are its answer and its wrong choices, and nothing else. That no wrong choice
  is overlooked is only tested.
- Trying or explaining one word leaves the blank as it was for the next.

**Explaining.** Most blanks are *simple*: they just need a value for each of a few features. For those:
- A word is judged by its reading that breaks the fewest of them, and there's one clash for each
  that it breaks. A wrong choice breaks exactly one.
- A clash quotes the word's own value, and the other value from the statement that's blamed.
- Unless a rule was found to state that value, the blame goes to the nearest of the words that were
  found to state it and to insist, if there is one. Finding what the blank needs, which words and
  rules said so, and whether a word insists, is only tested.

A blank isn't simple if, for example, any word of its category has a tag, or two rules state the same
value for it. The whole sentence is then run again, and all that's proved is that a reading clashes
just when it can't agree with what was run. Counting and naming those clashes is only tested.

**Worksheets.**
- No two exercises have the same sentence or the same prompt, and there are no more than you asked
  for. That there are enough, and that each blank meets the topic, is only tested.
- Each has at most `max_choices` wrong choices, and its options are just those and its answer. What's
  proved of a single exercise's wrong choices holds for these too. That there's at least one is
  checked on every call.
- For a simple blank, each clash is at the path that the choices were drawn for, or under it. That
  this is the topic's path is only tested.
- With a lesson, each word of a sentence and each wrong choice is a form of a listed lemma. That's
  checked on every call, against the grammar's table of forms. It's only tested that the table is
  right, and that a word is used in one of the lesson's readings.

**Leaving a feature out.** A feature is only marked as idle if the word has no tag under the same top
name, and no chain of rules can carry it to one that gives it a value or features, or that ties it or
its group to another feature of a part. That starts from a copy of each rule with its tags merged.
It's only tested that the copy is faithful, that such a feature never clashes, that every idle
feature is marked, and that just those are left out. Leaving them out of rules is only tested.

The compiler ensures that trying a word never alters its dictionary entry, since a grammar's tables
are frozen.

## What's only tested
On random grammars, these are compared with a slow model that shares none of the machine's code
(src/model.tests):
- Every generated sentence satisfies all of its agreement rules, and one is found if one exists.
  That's tried before and after a machine turns to its memo, and while the memo keeps filling up.
- A sentence of any category has all of its words and no more than `max_words`, and one of a single
  word is judged like any other. That's tried where categories have words of their own, beside rules
  that lead to many dead ends.
- A word fits just when some reading of the sentence does.
- The wrong choices are just the words that don't fit and that break one agreement.
- Both sides of a clash were really stated, have to be equal, and differ. Each broken agreement has
  a clash, which blames the right rule or word.
- In a whole exercise, the answer is the only option that fits the prompt, the others are as many
  wrong choices as were asked for or exist, and each has the clash that `judge` gives it.
- The same goes for a worksheet on a random topic, where each blank has the topic's values and each
  clash is at its path. A short one has no room for an exercise on any row of words.
- It goes for a random lesson too, where each word has to be one of the lesson's readings, and a
  spelling often has others.
- Words and rules break as many agreements without their idle features as with them.

Adding idle features to a random grammar, and rules that carry them, has to leave each sentence,
parse, verdict, exercise, worksheet and failure as it was, at any limit. Rewording a word's features
has to leave each sentence and its options as they were. What a machine remembers may not change a
worksheet. A lesson of every lemma has to give the same worksheet as no lesson, unless that gives up
and it's empty.

On other random grammars, a small limit on steps has to be enough to find a word that decides the
others, to find one that's named among thousands, and to finish a short worksheet.

src/plain has a plain version of the machine, which finds a word's idle features in its own way, keeps
each rule whole and remembers nothing. It makes no worksheets. On random grammars, the same seed has
to give the same sentences, options and explanations in both. It borrows the real one's compiled rules
only to pick among a parsed sentence's readings, and to see whether their steps run out.
test/course.sh checks all that the full course prints against what the plain version printed, and
test/idioms.sh checks its speed with idioms.

## What's checked at run time
These panic if they're false:
- An attempt is given a cell and a root that exist, and each instruction reads only registers that
  have been filled. It's proved that nothing else can make the interpreter's attempt panic.
- A wrong choice is explained by exactly one clash, even where the sentence is run again.
- A blank that a worksheet's search has picked gets at least one wrong choice.
- Each word that's drawn for a worksheet is one of its lesson's.
- Other indexes are in range. That includes your position in a sentence.
