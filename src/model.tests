// A slow, plain account of what features mean, which calls none of the machine's code. Features are
// facts about paths, and two paths are equal if a tag says so, or if they're the same name under
// equal paths.
import ./features { Feature }

pub data Facts {
  paths: Set<Text> = Set(),
  values: List<(Text, Text)> = [],
  equations: List<(Text, Text)> = [],
}

// Adds what one word or rule says about each of its roots.
pub fn Facts.add(edit self, roots: [(Text, List<Feature>)]) {
  var tags = Map<Text, Text>()
  for (root, features) in roots { @add_under(root, features, edit tags) }
}

fn Facts.add_under(edit self, root: Str, features: [Feature], edit tags: Map<Text, Text>) {
  @paths.add(root)
  for feature in features {
    var path: Text = root
    for name in feature.path.split('.') {
      path.add(".{name}")
      @paths.add(path)
    }

    match feature.value {
      :symbol(value) => @values.push((path, value))
      :tag(tag) => @equations.push((path, tags.get_or_insert(tag, path)))
      :group(inner) => @add_under(path, inner, edit tags)
    }
  }
}

// Labels each path, so that two have the same label just when they have to be equal.
pub fn Facts.labels(self) -> Map<Text, Int> {
  var labels = Map<Text, Int>(), equations = copy @equations
  for path in @paths { labels[path] = labels.size }
  loop {
    for (left, right) in equations {
      (from, to) = (labels[left], labels[right])
      for _, edit label in labels {
        if label == from { label = to }
      }
    }

    equations.clear()
    var first_path = Map<(Int, Text), Text>()
    for path in @paths {
      (parent, name) = path.cut_last('.')
      other = first_path.get_or_insert((labels[parent], name else continue), path)
      if labels[other] != labels[path] { equations.push((path, other)) }
    }

    if equations.is_empty() { return labels }
  }
}

// Counts the sets of equal paths that are given two values, or both a value and features.
pub fn Facts.broken_agreements(self) -> Int {
  labels = @labels()
  var broken = Set<Int>()
  for (path, value) in @values {
    label = labels[path]
    if @values.any(other => labels[other.0] == label and other.1 != value) { broken.add(label) }
    for other in @paths {
      if other.cut_last('.') is (parent, some(_)) and labels[parent] == label { broken.add(label) }
    }
  }

  broken.size
}
