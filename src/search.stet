// Searches, translated through the lineage in the same way as tags.
import ./catalog { Catalog }
import ./change { Clause, LabelId }
import ./lineage { Label }
import ./vocabulary { Vocabulary }

// A clause in today's labels.
pub data Condition { labels: Set<Label>, is_excluded: Bool }

// `pending` has the files that may or may not match, once their tags have been reviewed.
pub data Results { matches: List<Text> = [], pending: List<Text> = [] }

pub type Verdict = yes | no | maybe

// Replaces each label with its heirs, so a search for a divided label covers all of its parts.
pub fn translate(vocabulary: Vocabulary, clauses: [Clause<LabelId>]) -> List<Condition> {
  clauses.map(clause => Condition {
    labels: vocabulary.lineage.heirs(clause.labels.map(id => vocabulary.label(id))),
    is_excluded: clause.is_excluded,
  })
}

pub fn run(vocabulary: Vocabulary, catalog: Catalog, conditions: [Condition]) -> Results {
  var results = Results {}
  for file, tags in catalog.files {
    match verdict(conditions, tags.map(tag => tag.options(vocabulary.lineage))) {
      :yes => results.matches.push(file)
      :maybe => results.pending.push(file)
      :no => {}
    }
  }

  results.matches.sort()
  results.pending.sort()
  results
}

// Judges one file, given the labels that each of its tags could mean.
pub fn verdict(conditions: [Condition], tags: [Set<Label>]) -> Verdict {
  // Only a file that's in review is left undecided.
  claim if tags.all(options => options.size == 1) { result != :maybe }

  if conditions.any(condition => condition.verdict(tags) == :no) { return :no }
  if conditions.all(condition => condition.verdict(tags) == :yes) { :yes } else { :maybe }
}

fn Condition.verdict(self, tags: [Set<Label>]) -> Verdict {
  if tags.any(options => @labels.has_all(options)) {
    return if @is_excluded { :no } else { :yes }
  }

  if tags.any(options => @labels.has_any(options)) { return :maybe }
  if @is_excluded { :yes } else { :no }
}

// What a search means for a file that's under exactly these labels.
pub spec fn is_match(conditions: [Condition], labels: [Label]) -> Bool {
  every condition in conditions {
    condition.is_excluded != any label in labels { condition.labels.has(label) }
  }
}

// A yes or a no stays right, whichever option a person goes on to choose for each tag.
pub proof fn verdicts_never_guess(conditions: [Condition], tags: [Set<Label>], chosen: [Label]) {
  require chosen.size == tags.size, every at in 0..tags.size { tags[at].has(chosen[at]) }
  claim if verdict(conditions, tags) == :yes { is_match(conditions, chosen) }
  claim if verdict(conditions, tags) == :no { not is_match(conditions, chosen) }
}
