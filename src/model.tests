// A slow, plain account of what features mean, which calls none of the machine's code. Features are
// facts about paths, and two paths are equal if a tag says so, or if they're the same name under
// equal paths.
import ./clash { Clash, Side, Verdict }
import ./features { Feature }
import ./grammar { Part }
import ./topic { Topic }

pub data Facts {
  paths: Set<Text> = Set(),
  values: List<(Text, Text)> = [],
  equations: List<(Text, Text)> = [],
}

// Adds what one word or rule says about each of its roots.
pub fn Facts.add(edit self, roots: [(Text, List<Feature>)]) {
  var tags = Map<Text, Text>()
  for (root, features) in roots { @add_under(root, features, edit tags) }
}

fn Facts.add_under(edit self, root: Str, features: [Feature], edit tags: Map<Text, Text>) {
  @paths.add(root)
  for feature in features {
    var path: Text = root
    for name in feature.path.split('.') {
      path.add(".{name}")
      @paths.add(path)
    }

    match feature.value {
      :symbol(value) => @values.push((path, value))
      :tag(tag) => @equations.push((path, tags.get_or_insert(tag, path)))
      :group(inner) => @add_under(path, inner, edit tags)
    }
  }
}

// Labels each path, so that two have the same label just when they have to be equal.
pub fn Facts.labels(self) -> Map<Text, Int> {
  var labels = Map<Text, Int>(), equations = copy @equations
  for path in @paths { labels[path] = labels.size }
  loop {
    for (left, right) in equations {
      (from, to) = (labels[left], labels[right])
      for _, edit label in labels {
        if label == from { label = to }
      }
    }

    equations.clear()
    var first_path = Map<(Int, Text), Text>()
    for path in @paths {
      (parent, name) = path.cut_last('.')
      other = first_path.get_or_insert((labels[parent], name else continue), path)
      if labels[other] != labels[path] { equations.push((path, other)) }
    }

    if equations.is_empty() { return labels }
  }
}

// Says where each name leads from each label.
fn steps_between(labels: Map<Text, Int>) -> Map<(Int, Text), Int> {
  var steps = Map<(Int, Text), Int>()
  for path, label in labels {
    if path.cut_last('.') is (parent, some(name)) { steps[(labels[parent], Text(name))] = label }
  }

  steps
}

// Returns a path's label, even if it was only written under another path that's equal to its group.
fn Facts.label_of(self, path: Str) -> Int? {
  (labels, names) = (@labels(), path.split('.').list())
  steps = steps_between(labels)
  var label = labels[names[0]]
  for name in names[1..] { label = try steps.get((label, Text(name))) }
  label
}

// Finds the labels of a path and of all that's under it.
fn Facts.labels_under(self, path: Str) -> Set<Int> {
  var found = Set<Int>()
  found.add(@label_of(path) else return Set())
  steps = steps_between(@labels())
  for _ in 0..steps.size {
    for (outer, _), inner in steps {
      if found.has(outer) { found.add(inner) }
    }
  }

  found
}

pub fn Facts.broken_agreements(self) -> Int { @broken_labels().size }

// Finds the sets of equal paths that are given two values, or both a value and features.
fn Facts.broken_labels(self) -> Set<Int> {
  labels = @labels()
  var broken = Set<Int>()
  for (path, value) in @values {
    label = labels[path]
    if @values.any(other => labels[other.0] == label and other.1 != value) { broken.add(label) }
    for other in @paths {
      if other.cut_last('.') is (parent, some(_)) and labels[parent] == label { broken.add(label) }
    }
  }

  broken
}

// A word if it has no parts, and then its name is its spelling. Otherwise it's a rule.
pub data Entry {
  name: Text,
  category: Text,
  features: List<Feature>,
  parts: List<Part> = [],
  lemma: Text? = none,
}

// The nodes of a tree are named by where they are, as in "top/0/1".
pub fn Entry.roots(self, node: Str) -> List<(Text, List<Feature>)> {
  var roots: List<(Text, List<Feature>)> = [(node, @features)]
  for at, each_part in @parts { roots.push(("{node}/{at}", each_part.features)) }
  roots
}

// A lesson limits the readings that exercises are made from. All of them still decide what fits.
pub data Model { entries: List<Entry> = [], lesson: List<Text>? = none }

fn Model.is_in_lesson(self, entry: Entry) -> Bool {
  lesson = @lesson else return true
  lesson.has(entry.lemma else entry.name)
}

// Whether a tree's word at this position is one of the lesson's readings.
pub fn Model.is_taught(self, tree: Tree, position: Int) -> Bool {
  @is_in_lesson(@entries[tree[@leaves(tree)[position]].1])
}

// Each node of a tree, with the number of its entry.
pub type Tree = List<(Text, Int)>

pub fn Model.accepts(self, category: Str, words: [Text]) -> Bool {
  @trees(category, words, "top").any(tree => @facts(tree).broken_agreements() == 0)
}

// The different numbers of agreements that the trees over these words break.
pub fn Model.breakages(self, category: Str, words: [Text]) -> Set<Int> {
  Set.of(@trees(category, words, "top").map(tree => @facts(tree).broken_agreements()))
}

pub fn Model.spellings(self) -> List<Text> {
  Set.of(@entries.filter(entry => entry.parts.is_empty()).map(entry => entry.name)).keys()
}

// Lists the phrases of a category that have one word or two.
pub fn Model.short_phrases(self, category: Str) -> List<List<Text>> {
  var rows = List<List<Text>>()
  for first in @spellings() {
    rows.push([first])
    for second in @spellings() { rows.push([first, second]) }
  }

  rows.filter(words => @accepts(category, words))
}

// Whether this very tree makes these words a phrase of the category, and breaks no agreement.
pub fn Model.derives(self, category: Str, words: [Text], tree: Tree) -> Bool {
  var wanted: List<(Text, Text)> = [("top", category)]
  for (node, number) in tree {
    entry = @entries[number]
    if wanted.pop() != (node, entry.category) { return false }
    for at, each_part in reverse entry.parts { wanted.push(("{node}/{at}", each_part.category)) }
  }

  wanted.is_empty()
    and @leaves(tree).map(leaf => @entries[tree[leaf].1].name) == words
    and @facts(tree).broken_agreements() == 0
}

pub fn Model.facts(self, tree: Tree) -> Facts {
  var facts = Facts {}
  for (node, entry) in tree { facts.add(@entries[entry].roots(node)) }
  facts
}

// Lists every tree over these words, whatever their features say.
fn Model.trees(self, category: Str, words: [Text], node: Str) -> List<Tree> {
  var trees = List<Tree>()
  for number, entry in @entries {
    if entry.category != category { continue }
    top: Tree = [(node, number)]
    if not entry.parts.is_empty() {
      trees.append(@rows(entry.parts, 0, words, node).map(row => top + row))
    } else if words == [entry.name] {
      trees.push(top)
    }
  }

  trees
}

// Lists every way to share the words among the parts from `first` on.
fn Model.rows(self, parts: [Part], first: Int, words: [Text], node: Str) -> List<Tree> {
  if first == parts.size {
    return if words.is_empty() { [[]] } else { [] }
  }

  var rows = List<Tree>()
  for cut in 1..=words.size - (parts.size - first - 1) {
    for rest in @rows(parts, first + 1, words[cut..], node) {
      for tree in @trees(parts[first].category, words[..cut], "{node}/{first}") {
        rows.push(tree + rest)
      }
    }
  }

  rows
}

// Returns the places in a tree of its words, from left to right.
fn Model.leaves(self, tree: Tree) -> List<Int> {
  List.filled_by(tree.size, at => at).filter(at => @entries[tree[at].1].parts.is_empty())
}

// Whether a tree's words still make a sentence, in any way, with one of them replaced.
fn Model.fits(self, tree: Tree, position: Int, word: Str) -> Bool {
  var words = @leaves(tree).map(leaf => @entries[tree[leaf].1].name)
  words[position] = word
  @accepts(@entries[tree[0].1].category, words)
}

// Lists the trees that have a reading of the word at this position, of the category that was there.
fn Model.tries(self, tree: Tree, position: Int, word: Str) -> List<Tree> {
  leaf = @leaves(tree)[position]
  var tries = List<Tree>()
  for number, entry in @entries {
    if entry.name != word or entry.category != @entries[tree[leaf].1].category { continue }
    var tried = tree
    tried[leaf].1 = number
    tries.push(tried)
  }

  tries
}

pub fn Model.is_wrong_choice(self, tree: Tree, position: Int, word: Str) -> Bool {
  not @fits(tree, position, word) and not @misses_at(tree, position, word, none).is_empty()
}

pub fn Model.wrong_choices(self, tree: Tree, position: Int) -> List<Text> {
  @spellings().filter(word => @is_wrong_choice(tree, position, word))
}

// Whether the word at a position has a topic's category, and the tree gives it all of the values.
pub fn Model.meets(self, tree: Tree, position: Int, topic: Topic) -> Bool {
  (node, number) = tree[@leaves(tree)[position]]
  if @entries[number].category != topic.category { return false }

  var wanted = Facts {}
  wanted.add([(node, topic.values)])
  facts = @facts(tree)
  labels = facts.labels()
  wanted.values.all(((path, value)) => {
    label = facts.label_of(path)
    facts.values.any(stated => labels[stated.0] == label and stated.1 == value)
  })
}

// Whether these words, read in any way, make an exercise on a topic with its blank at a position.
pub fn Model.has_exercise(self, words: [Text], position: Int, topic: Topic) -> Bool {
  @trees("s", words, "top").any(tree => {
    @meets(tree, position, topic)
      and (every at in 0..words.size { @is_taught(tree, at) })
      and @facts(tree).broken_agreements() == 0
      and not @wrong_choices_at(tree, position, topic.practised).is_empty()
  })
}

// Lists the lesson's tries of a word that break one agreement, which is at the practised path of it
// or under it, if there is one.
fn Model.misses_at(self, tree: Tree, position: Int, word: Str, practised: Str?) -> List<Tree> {
  node = tree[@leaves(tree)[position]].0
  @tries(tree, position, word).filter(tried => {
    if not @is_taught(tried, position) { return false }
    facts = @facts(tried)
    [only] = facts.broken_labels().keys() else return false
    path = practised else return true
    facts.labels_under("{node}.{path}").has(only)
  })
}

// The wrong choices of a topic that practises this path, or none.
pub fn Model.wrong_choices_at(self, tree: Tree, position: Int, practised: Str?) -> List<Text> {
  path = practised else return @wrong_choices(tree, position)
  @spellings().filter(word => {
    not @misses_at(tree, position, word, path).is_empty() and not @fits(tree, position, word)
  })
}

// Whether a word can be offered with this clash, by a topic that practises this path, or none.
pub fn Model.allows_clash_at(
  self,
  tree: Tree,
  position: Int,
  word: Str,
  path: Str?,
  clash: Clash,
) -> Bool {
  @misses_at(tree, position, word, path).any(tried => @explains(tried, position, [clash]))
}

pub fn Model.share_a_lemma(self, word: Str, other: Str) -> Bool {
  @lemmas(word).any(lemma => @lemmas(other).has(lemma))
}

fn Model.lemmas(self, word: Str) -> List<Text> {
  @entries
    .filter(entry => entry.name == word and @is_in_lesson(entry))
    .map(entry => entry.lemma else entry.name)
}

// Whether this is a right thing to say of a word that's put at a position of a sentence.
pub fn Model.allows_verdict(self, tree: Tree, position: Int, word: Str, verdict: Verdict) -> Bool {
  if not @entries.any(entry => entry.name == word) { return verdict is :unknown_word }
  if @fits(tree, position, word) { return verdict is :fits }

  category = @entries[tree[@leaves(tree)[position]].1].category
  tries = @tries(tree, position, word)
  fewest = tries.map(tried => @facts(tried).broken_agreements()).min()
    else return verdict == :wrong_category(category)

  :clashes(clashes) = verdict else return false
  clashes.size == fewest
    and clashes.map(clash => clash.first.path).is_sorted()
    and tries.any(tried => @explains(tried, position, clashes))
}

// Whether each clash is real, and there's one for each agreement that the tree breaks.
fn Model.explains(self, tree: Tree, position: Int, clashes: [Clash]) -> Bool {
  broken = @facts(tree).broken_labels()
  named = clashes.map(clash => @agreements_named(tree, clash))
  broken.size == clashes.size
    and named.all(labels => not labels.is_empty())
    and broken.all(label => named.any(labels => labels.has(label)))
    and clashes.all(clash => is_from(clash.first, position) or not is_from(clash.second, position))
    and clashes.all(clash => @blames_rightly(tree, position, clash))
}

// Whether a value that clashes with the chosen word's is credited to a rule if one states it, or
// else to the nearest word that insists, or else to the nearest that states it.
fn Model.blames_rightly(self, tree: Tree, position: Int, clash: Clash) -> Bool {
  (some(chosen), some(needed)) = (clash.first.value, clash.second.value) else return true
  if not is_from(clash.first, position) { return true }

  (labels, leaves) = (@facts(tree).labels(), @leaves(tree))
  @agreements_named(tree, clash).any(label => {
    var stating = List<(Int, Text)>()
    for at, (node, number) in tree {
      for (path, value) in @facts([(node, number)]).values {
        if value != needed or labels[path] != label { continue }
        place = leaves.find(at) else return clash.second.source is :rule(_, _)
        if place != position { stating.push((place, path.trim_prefix("{node}."))) }
      }
    }

    insisting = stating.filter(((place, path)) => @insists(tree[leaves[place]].1, path, chosen))
    suspects = if insisting.is_empty() { stating } else { insisting }

    // If there are none, the chosen word states both values.
    (nearest, _) =
      suspects.min_by(((place, _)) => ((place - position).abs(), place)) else return true
    is_from(clash.second, nearest) and suspects.has((nearest, clash.second.path))
  })
}

// Whether no reading with this entry's spelling and category can have this value at this path.
fn Model.insists(self, number: Int, path: Str, value: Str) -> Bool {
  Entry { name, category, .. } = @entries[number]
  @entries.filter(entry => entry.name == name and entry.category == category).all(reading => {
    var facts = Facts {}
    facts.add([("word", reading.features + [Feature { path, value: :symbol(value) }])])
    facts.broken_agreements() > 0
  })
}

fn is_from(side: Side, position: Int) -> Bool { side.source is :word(at, _) and at == position }

// Lists the sets of equal paths in which both sides say what the clash quotes them as saying.
fn Model.agreements_named(self, tree: Tree, clash: Clash) -> List<Int> {
  if clash.first.value == clash.second.value { return [] }
  labels = @facts(tree).labels()
  seconds = @places(tree, clash.second).map(path => labels[path])
  @places(tree, clash.first).map(path => labels[path]).filter(label => seconds.has(label))
}

// Lists the paths of a tree at which a side's own source states its value.
fn Model.places(self, tree: Tree, side: Side) -> List<Text> {
  var places = List<Text>()
  for at, (node, number) in tree {
    entry = @entries[number]
    stated = @facts([(node, number)])
    categories = [entry.category] + entry.parts.map(each_part => each_part.category)
    for index, (root, _) in entry.roots(node) {
      is_source = match side.source {
        :word(position, spelling) => at == @leaves(tree)[position] and entry.name == spelling
        :rule(name, category) => entry.name == name and categories[index] == category
      }

      path = "{root}.{side.path}"
      is_stated = match side.value {
        some(value) => stated.values.has((path, value))
        none => stated.paths.any(other => other.starts_with("{path}."))
      }

      if is_source and is_stated { places.push(path) }
    }
  }

  places
}
