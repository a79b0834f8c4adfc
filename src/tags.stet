// What a tag means today. A tag is never rewritten when its label changes. It's translated through
// the lineage when it's read, so it doesn't matter whether the tag or the change arrived first.
import ./change { ChangeId }
import ./lineage { Label, Lineage }

pub data Choice { id: ChangeId, label: Label }

// A tag has several choices only if people made them without seeing each other's.
pub data Tag { id: ChangeId, label: Label, choices: List<Choice> = [] }

// Whether the tag could mean this current label, given what people have chosen so far.
pub spec fn Tag.could_mean(self, lineage: Lineage, heir: Label) -> Bool {
  if @choices.size == 0 { return lineage.has_heir(@label, heir) }
  any choice in @choices { lineage.has_heir(choice.label, heir) }
}

pub spec fn Tag.is_within(self, lineage: Lineage) -> Bool {
  @label < lineage.count() and every choice in @choices { choice.label < lineage.count() }
}

pub spec fn Tag.can_only_mean(self, lineage: Lineage, label: Label) -> Bool {
  @could_mean(lineage, label)
    and every other: Label { other == label or not @could_mean(lineage, other) }
}

pub spec fn Tag.is_in_review(self, lineage: Lineage) -> Bool {
  not any label: Label { @can_only_mean(lineage, label) }
}

// If choices stand for the tag, only the routes through a chosen label count.
pub spec fn Tag.has_route(self, lineage: Lineage, route: [Label]) -> Bool {
  lineage.is_route(@label, route)
    and (@choices.size == 0 or any choice in @choices { route.has(choice.label) })
}

// Whether `after` is this tag with a new choice in place of the listed ones.
pub spec fn Tag.gains(self, made: Choice, replaces: [ChangeId], after: Tag) -> Bool {
  after.id == @id
    and after.label == @label
    and after.choices == @choices.filter(choice => not replaces.has(choice.id)) + [made]
}

pub fn Tag.options(self, lineage: Lineage) -> Set<Label> {
  claim every heir: Label { result.has(heir) == @could_mean(lineage, heir) }

  // No history leaves a tag with nowhere to go.
  claim result.size > 0

  if @choices.is_empty() { return lineage.heirs([@label]) }
  lineage.heirs(@choices.map(choice => choice.label))
}

// The label that the tag puts its file under, or none if a person has to choose.
pub fn Tag.assignment(self, lineage: Lineage) -> Label? {
  claim every label: Label { (result == label) == @can_only_mean(lineage, label) }

  options = @options(lineage)
  if options.size == 1 { options.key_at(0) } else { none }
}

// Whether the tag is or once was under one of these labels, whichever route it took.
pub fn Tag.was_surely_under(self, lineage: Lineage, labels: Set<Label>) -> Bool {
  claim result == every route: [Label] {
    if @has_route(lineage, route) {
      any label in route { labels.has(label) }
    }
  }

  if @choices.is_empty() { return lineage.must_pass(@label, @label, labels) }
  @choices.all(choice => lineage.must_pass(@label, choice.label, labels))
}

pub spec fn is_under(lineage: Lineage, tags: [Tag], label: Label) -> Bool {
  any tag in tags { tag.can_only_mean(lineage, label) }
}

pub fn assignments(lineage: Lineage, tags: [Tag]) -> Set<Label> {
  claim every label: Label { result.has(label) == is_under(lineage, tags, label) }

  var labels = Set<Label>()
  for tag in tags {
    if tag.assignment(lineage) is some(label) { labels.add(label) }
  }

  labels
}

pub fn in_review(lineage: Lineage, tags: [Tag]) -> List<Tag> {
  claim every tag in tags { result.has(tag) == tag.is_in_review(lineage) }
  claim every tag in result { tags.has(tag) }

  tags.filter(tag => tag.assignment(lineage) is none)
}
