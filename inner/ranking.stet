// Suggests sets of labels that might make a subgroup, the most promising first.

import unicode
import ./heading { middle_saving }
import ./stretches { Stretch }
import ./wording { Wording }

pub type Ranking {
  stretches: List<Stretch>,
  queue: Heap<Entry>,
  // For each label, those of its stretches that may be put ahead of a better one, to be its parent.
  parents: List<List<Size>>,
  // Whether each label is in a subgroup yet.
  pub readonly is_taken: List<Bool>,
}

// A stretch in the queue. Its score falls as its labels are taken, so `score` may be too high.
type Entry { stretch: Size, score: Int }

// A beginning or an ending that saves each label `min_parent_saving` goes ahead of any stretch that
// only some of its labels have, which can then be a subgroup of it. With none, nothing goes ahead.
pub fn Ranking.new(labels: [Wording], lifts_middles: Bool, min_parent_saving: Size?) -> Ranking {
  var found = stretches.find(labels, min_labels: 2)
  found.retain(stretch => stretch.place is not :middle or (lifts_middles and saving(stretch) > 0))

  var queue = Heap<Entry>(), parents = List.filled(labels.size, List<Size>())
  for at, stretch in found {
    queue.push(Entry { stretch: at, score: score(stretch) }, is_better)
    if stretch.place is not :middle
        and min_parent_saving is some(least)
        and saving(stretch) >= least {
      for use in stretch.uses { parents[use.label].push(at) }
    }
  }

  Ranking { stretches: found, queue, parents, is_taken: List.filled(labels.size, false) }
}

pub fn Ranking.take_label(edit self, label: Size) { @is_taken[label] = true }

// Returns two or more labels that share a stretch and haven't been taken.
pub fn Ranking.next(edit self) -> List<Size>? {
  while @queue.pop(is_better) is some(entry) {
    current = @rescore(entry.stretch)
    if current <= 0 { continue }

    // The entry stays in the queue, in case its parent is suggested and turned down.
    @queue.push(Entry { ..entry, score: current }, is_better)
    if current == entry.score { return @use_up(@widest_parent(entry.stretch)) }
  }

  none
}

// Returns the parent with the most labels, of those that have all of this stretch's. If there's
// none with more, returns the stretch itself.
fn Ranking.widest_parent(edit self, child: Size) -> Size {
  members = @stretches[child].uses.map(use => use.label)
  var widest = child
  for at in copy @parents[members[0]] {
    if members.all(label => has_label(@stretches[at], label))
        and @rescore(at) > 0
        and @stretches[at].uses.size > @stretches[widest].uses.size {
      widest = at
    }
  }

  widest
}

fn has_label(stretch: Stretch, label: Size) -> Bool {
  stretch.uses.get(stretch.uses.partition_point(use => use.label < label))?.label == label
}

// Forgets a stretch's labels that have been taken, and returns its score without them.
fn Ranking.rescore(edit self, at: Size) -> Int {
  @stretches[at].uses.retain(use => not @is_taken[use.label])
  score(@stretches[at])
}

// Returns a stretch's labels, and sees that it isn't suggested again.
fn Ranking.use_up(edit self, at: Size) -> List<Size> {
  replace(edit @stretches[at].uses, []).map(use => use.label)
}

fn is_better(a: Entry, b: Entry) -> Bool { (-a.score, a.stretch) < (-b.score, b.stretch) }

// Counts the different ways that the labels go on, rather than the labels. Otherwise "How " would
// beat "How often do you " and "How happy are you with " just by having the labels of both.
fn score(stretch: Stretch) -> Int {
  before = Set.of(stretch.uses.map(use => use.word_before)).size
  after = Set.of(stretch.uses.map(use => use.word_after)).size
  ways = match stretch.place {
    :beginning => after
    :middle => min(before, after)
    :ending => before
  }

  (ways - 1) * saving(stretch)
}

fn saving(stretch: Stretch) -> Int {
  if stretch.place is :middle { return middle_saving(stretch.text) }
  unicode.display_width(stretch.text)
}
