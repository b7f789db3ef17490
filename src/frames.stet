// A *frame* is an exercise that's still to be spelled: a tree with a blank, and a word set for each
// place around the blank. This goes through a topic's frames, and can stop and go on later.
import random { Rng }
import ./budget { Budget, GaveUp }
import ./odometer { Odometer }
import ./patience { Patience, Progress }
import ./shuffle { Shuffle }
import ./syntax { Syntax }
import ./topic_trees { TopicTrees, TreeWithBlank }
import ./vocabulary { Vocabulary, WordSetId }

internal type Frame {
  internal readonly outline: TreeWithBlank,
  // It has a wheel for each place around the blank, and turns to give the tree's next frame.
  word_sets: Odometer,
}

internal fn Frame.sets(self, vocabulary: Vocabulary) -> List<WordSetId> {
  numbers = @word_sets.numbers
  List.filled_by(numbers.size, at => vocabulary.sets_of(@outline.other(at))[numbers[at]])
}

// How far the look for a frame's wrong choice has got.
internal type Trial =
  | not_begun
  // It stopped at a word that breaks one agreement, and these word sets are still to be tried.
  | paused(Shuffle)

// Where a search goes on from.
type Bookmark = start | between_trees | after(Frame) | within(Frame, Shuffle)

internal type Frames { internal readonly trees: TopicTrees, bookmark: Bookmark = :start }

internal fn Frames.new(take trees: TopicTrees) -> Frames {
  claim every syntax: Syntax { result.has_room(syntax) }

  Frames { trees }
}

internal spec fn Frames.has_room(self, syntax: Syntax) -> Bool {
  @bookmark is :start or @trees.has_room(syntax)
}

// Starts again, in a new order.
internal inline fn Frames.restart(edit self) { @bookmark = :start }

// Gives back a frame that has nothing more to offer, so that the rest of its tree's come next.
internal inline fn Frames.go_past(edit self, take frame: Frame) { @bookmark = :after(frame) }

// Gives back a frame that's to come next again.
internal inline fn Frames.stay_at(edit self, take frame: Frame, untried: Shuffle) {
  @bookmark = :within(frame, untried)
}

// Hands over the next frame. Unless it's given back, the rest of its tree is passed over.
internal fn Frames.take_next(
  edit self,
  syntax: Syntax,
  vocabulary: Vocabulary,
  edit patience: Patience,
  edit budget: Budget,
  edit rng: Rng,
) -> Progress<(Frame, Trial)> fails GaveUp {
  proved require @has_room(syntax)
  claim @trees.has_room(syntax)

  loop {
    match replace(edit @bookmark, :between_trees) {
      :start => @trees.restart(syntax, edit rng)
      :between_trees => match @trees.find_next(syntax, edit patience, edit budget, edit rng) {
        :found(outline) => @go_past(Frame.before_first(outline, vocabulary, edit rng))
        :exhausted => return :exhausted
        :out_of_patience => return :out_of_patience
      }
      :after(frame) => if frame.into_next() is some(next) { return :found((next, :not_begun)) }
      :within(frame, untried) => return :found((frame, :paused(untried)))
    }
  }
}

// It has no word sets until `into_next` makes it the tree's first frame.
fn Frame.before_first(take outline: TreeWithBlank, vocabulary: Vocabulary, edit rng: Rng) -> Frame {
  word_sets = Odometer(List.filled_by(outline.tree.words.size - 1, at => {
    vocabulary.shuffle_sets_of(outline.other(at), edit rng)
  }))

  Frame { outline, word_sets }
}

inline fn Frame.into_next(take self) -> Frame? {
  if @word_sets.turn() { self } else { none }
}
