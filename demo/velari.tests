import agreement { Machine, Topic }

// The rest of this file knows Velari only by its spellings, as a teacher would.
fn ending_of(word: Str, stems: [Str]) -> Str? {
  stems.filter_map(stem => word.strip_prefix(stem)).first()
}

// Returns the ending that the noun phrase at `at` has throughout, and moves past the phrase.
fn read_phrase(words: [Text], edit at: Int) -> Str? {
  ending = try ending_of(try words.get(at), ["l"])
  is_sun = ending is "o" | "on" | "ul" | "i" | "in" | "ith"
  nouns: List<Str> = if is_sun { ["dorn", "kest", "fal"] } else { ["mir", "nuv", "yel"] }
  if ending_of(try words.get(at + 1), nouns) != ending { return none }

  next = try words.get(at + 2)
  at += 2
  if ending_of(next, ["bram", "sil", "tiv"]) == ending {
    at += 1
  } else if next == "su" or next == "ek" {
    at += 1
    if not is_object(try read_phrase(words, edit at), next == "su") { return none }
  }

  ending
}

fn is_object(ending: Str, is_dative: Bool) -> Bool {
  if is_dative {
    ending is "ul" | "ith" | "ai" | "eth"
  } else {
    ending is "on" | "in" | "am" | "es"
  }
}

fn is_velari(words: [Text]) -> Bool {
  var at = 0
  verb_ending = match read_phrase(words, edit at) else "" {
    "o" => "ot"
    "a" => "at"
    "i" | "es" => "unt"
    else => return false
  }

  verb = words[words.size - 1]
  if at == words.size - 1 { return ending_of(verb, ["zor", "pel"]) == verb_ending }

  object = read_phrase(words, edit at) else return false
  at == words.size - 1
    and ending_of(verb, ["vek", "tam", "hul"]) == verb_ending
    and is_object(object, verb.starts_with("hul"))
}

test "a teacher accepts each answer, and none of the wrong choices" (seed: u64) {
  velari = grammar()
  var machine = Machine(seed)
  for _ in 0..10 {
    exercise = machine.exercise(velari, "sentence")
    var words = exercise.sentence.words()
    expect is_velari(words)
    for choice in exercise.wrong_choices {
      words[exercise.position] = choice.word
      expect not is_velari(words)
    }
  }
}

test "a teacher finds only dative articles on their worksheet, and mistakes of case" (seed: u64) {
  var machine = Machine(seed)
  values: List<Feature> = [has("agreement.case", "dative")]
  topic = Topic { category: "article", values, practised: "agreement.case" }
  exercises = machine.worksheet(grammar(), "sentence", 20, topic)
  expect exercises.size == 20
  for exercise in exercises {
    wrong = exercise.wrong_choices.map(choice => choice.word).sorted().join(" ")
    expect is_velari(exercise.sentence.words())
    expect "{exercise.answer()}: {wrong}" is "lul: lo lon" | "lith: li lin" | "lai: la lam"
      | "leth: les"
  }
}
