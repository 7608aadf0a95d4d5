// Suggests sets of labels that might make a subgroup, the most promising first.

import unicode
import ./heading { middle_saving }
import ./stretches { Stretch }
import ./wording { Wording }

pub type Ranking {
  stretches: List<Stretch>,
  queue: Heap<Entry>,
  // For each label, its beginnings and endings, which may be the parents of its other stretches.
  parents: List<List<Parent>>,
  min_parent_saving: Size?,
  // Whether each label is in a subgroup yet.
  pub readonly is_taken: List<Bool>,
}

// A stretch in the queue. Some of its labels may have been taken since they were counted.
type Entry { stretch: Size, saving: Int, label_count: Size }

type Parent { stretch: Size, saving: Int }

// A beginning or an ending that saves each label `min_parent_saving` goes ahead of any stretch that
// only some of its labels have, which can then be a subgroup of it. Pass none if it can't.
pub fn Ranking.new(labels: [Wording], lifts_middles: Bool, min_parent_saving: Size?) -> Ranking {
  var found = stretches.find(labels, min_labels: 2)
  found.retain(
    stretch => stretch.place is not :middle or (lifts_middles and saving_of(stretch) > 0)
  )

  var queue = Heap<Entry>(), parents = List.filled(labels.size, List<Parent>())
  for at, stretch in found {
    saving = saving_of(stretch)
    queue.push(Entry { stretch: at, saving, label_count: stretch.labels.size }, is_better)
    if stretch.place is :middle { continue }
    for label in stretch.labels { parents[label].push(Parent { stretch: at, saving }) }
  }

  Ranking {
    stretches: found,
    queue,
    parents,
    min_parent_saving,
    is_taken: List.filled(labels.size, false),
  }
}

pub fn Ranking.take_label(edit self, label: Size) { @is_taken[label] = true }

// Returns a stretch, with two or more labels that share it and haven't been taken.
pub fn Ranking.next(edit self) -> Stretch? {
  while @queue.pop(is_better) is some(entry) {
    label_count = @recount(entry.stretch)
    if label_count < 2 { continue }

    // The entry stays in the queue, in case its parent is suggested and turned down.
    @queue.push(Entry { ..entry, label_count }, is_better)
    if label_count == entry.label_count { return @use_up(@widest_parent(entry)) }
  }

  none
}

// Returns the parent with the most labels, of those that have all of this stretch's. If there's
// none with more, returns the stretch itself.
fn Ranking.widest_parent(edit self, child: Entry) -> Size {
  members = copy @stretches[child.stretch].labels
  var widest = child.stretch
  for parent in copy @parents[members[0]] {
    if @goes_ahead(parent, child)
        and members.all(label => has_label(@stretches[parent.stretch], label))
        and @recount(parent.stretch) > @stretches[widest].labels.size {
      widest = parent.stretch
    }
  }

  widest
}

// Even with no nesting, a parent wins if the child's labels save as much by sharing its heading.
fn Ranking.goes_ahead(self, parent: Parent, child: Entry) -> Bool {
  F64(parent.saving) >= child.score()
    or (@min_parent_saving is some(least) and parent.saving >= least)
}

fn has_label(stretch: Stretch, label: Size) -> Bool {
  stretch.labels.get(stretch.labels.partition_point(other => other < label)) == label
}

// Forgets a stretch's labels that have been taken, and returns how many are left.
fn Ranking.recount(edit self, at: Size) -> Size {
  @stretches[at].labels.retain(label => not @is_taken[label])
  @stretches[at].labels.size
}

// Returns a stretch, and sees that it isn't suggested again.
fn Ranking.use_up(edit self, at: Size) -> Stretch {
  edit stretch = @stretches[at]
  Stretch { text: stretch.text, place: stretch.place, labels: replace(edit stretch.labels, []) }
}

fn is_better(a: Entry, b: Entry) -> Bool { (-a.score(), a.stretch) < (-b.score(), b.stretch) }

// The saving for each label, after the heading has been shown once. By total saving, a survey's
// long questions would lose their columns to a short ending that many questions have.
fn Entry.score(self) -> F64 { F64(@saving * (@label_count - 1)) / F64(@label_count) }

fn saving_of(stretch: Stretch) -> Int {
  if stretch.place is :middle { return middle_saving(stretch.text) }
  unicode.display_width(stretch.text)
}
