// Applies the changes that add a tag to a file, remove its tags or choose for them.
part of catalog

// All that the change with this id does to its file's tags.
pub spec fn is_retagged(
  before: [Tag],
  after: [Tag],
  vocabulary: Vocabulary,
  id: ChangeId,
  tagging: Tagging,
) -> Bool {
  match tagging {
    :tag(label) => after.last() is some(added)
      and after == before + [added]
      and added.id == id
      and vocabulary.label_of(label) == added.label
      and added.choices.size == 0
    :untag(removed) => after == before.filter(tag => not removed.has(tag.id))
    :choose(settled, replaces, label) => after.size == before.size and every at, tag in before {
      if settled.has(tag.id) {
        vocabulary.label_of(label) is some(chosen)
          and tag.gains(Choice { id, label: chosen }, replaces, after[at])
      } else {
        after[at] == tag
      }
    }
  }
}

// Returns the label of each tag that it removes.
pub fn Catalog.apply(
  edit self,
  vocabulary: Vocabulary,
  id: ChangeId,
  file: Str,
  tagging: Tagging,
) -> ignorable List<Label> {
  claim is_retagged((old self).undecided_tags(file), @undecided_tags(file), vocabulary, id, tagging)
  claim every other: Text {
    other == file or @undecided_tags(other) == (old self).undecided_tags(other)
  }

  claim tagging is :untag(_) or result.size == 0
  claim every label: Label {
    @tag_count(label)
      == (old self).tag_count(label)
        - result.count_of(label)
        + Int(tagging is :tag(added) and vocabulary.label_of(added) == label)
  }

  edit tags = @files.get_or_insert(file, [])
  match tagging {
    :tag(label) => tags.push(Tag { id, label: vocabulary.label(label) })
    :untag(removed) => return remove_tags(edit tags, removed)
    :choose(settled, replaces, label) => for at, edit tag in tags {
      invariant every other, had in (old self).undecided_tags(file) {
        if other < at and settled.has(had.id) {
          vocabulary.label_of(label) is some(chosen)
            and had.gains(Choice { id, label: chosen }, replaces, tags[other])
        } else {
          tags[other] == had
        }
      }

      if not settled.has(tag.id) { continue }
      tag.choices.retain(choice => not replaces.has(choice.id))
      tag.choices.push(Choice { id, label: vocabulary.label(label) })
    }
  }

  []
}

fn remove_tags(edit tags: List<Tag>, removed: [ChangeId]) -> List<Label> {
  claim tags == (old tags).filter(tag => not removed.has(tag.id))
  claim every label: Label {
    result.count_of(label) + tags.count(tag => tag.label == label)
      == (old tags).count(tag => tag.label == label)
  }

  var labels = List<Label>()
  tags.retain(tag => {
    is_removed = removed.has(tag.id)
    if is_removed { labels.push(tag.label) }
    not is_removed
  })

  labels
}
