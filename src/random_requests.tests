// Random requests, many of which a node has to refuse.
import random { Rng }
import unicode
import ./change { Clause }
import ./library { Library }
import ./request { Request }
import ./tags { in_review }
import ./vocabulary { Reference, Vocabulary }

// There are few names, so that they often clash and are reused.
const names: List<Text> = ["a", "b", "c", "d", "e", "f", "g", "h", "é", "ω", "i j", "k'"]
pub const files: List<Text> = ["A/b.jpg", "a.jpg", "a/b.jpg", "a/b/c.jpg", "a/c.jpg"]
const folders: List<Text> = ["A/", "a/", "a/b/", "empty/"]

fn pick<T: Copy>(edit rng: Rng, items: [T]) -> T { items[rng.below(items.size)] }

// Another way to write the same name.
fn respelled(edit rng: Rng, name: Str) -> Text {
  plain = unicode.name_key(name)
  pick(edit rng, [plain, unicode.upper(plain), plain.replace("é", "e\u{301}"), " {plain}"])
}

fn random_name(edit rng: Rng) -> Text {
  name = pick(edit rng, names)
  respelled(edit rng, name)
}

fn random_label(edit rng: Rng, vocabulary: Vocabulary) -> Reference {
  count = vocabulary.lineage.count()
  if count == 0 or rng.chance(0.25) { return :name(random_name(edit rng)) }
  var label = rng.below(count)
  if rng.chance(0.9) {
    label = pick(edit rng, vocabulary.lineage.heirs([label]).keys())
  }

  refer_to(edit rng, vocabulary, label)
}

fn refer_to(edit rng: Rng, vocabulary: Vocabulary, label: Size) -> Reference {
  if rng.chance(0.6) { return :id(vocabulary.id(label)) }
  :name(respelled(edit rng, vocabulary.name(label)))
}

fn random_labels(edit rng: Rng, vocabulary: Vocabulary, count: Size) -> List<Reference> {
  List.filled_by(count, _ => random_label(edit rng, vocabulary))
}

// As in a script, a query can't begin with "without".
fn random_query(edit rng: Rng, vocabulary: Vocabulary) -> List<Clause<Reference>> {
  List.filled_by(rng.between(1, 3), at => {
    count = rng.between(1, 3)
    is_excluded = at > 0 and rng.chance(0.5)
    Clause { labels: random_labels(edit rng, vocabulary, count), is_excluded }
  })
}

// Usually a fair choice for a tag that's in review, or would be but for a decision.
fn random_choice(edit rng: Rng, library: Library, file: Str) -> Request {
  vocabulary = library.vocabulary
  stray = random_label(edit rng, vocabulary)
  tag = rng.choice(in_review(vocabulary.lineage, library.catalog.undecided_tags(file)))
    else return :tag(file, stray)
  option = pick(edit rng, tag.options(vocabulary.lineage).keys())
  tagged = refer_to(edit rng, vocabulary, tag.label)
  chosen = refer_to(edit rng, vocabulary, option)
  match rng.below(8) {
    0 => :choose(file, stray, chosen)
    1 => :choose(file, tagged, stray)
    else => :choose(file, tagged, chosen)
  }
}

// Usually a fair decision about a label that the file is tagged with.
fn random_decision(edit rng: Rng, library: Library, file: Str) -> Request {
  :choose(_, tagged, chosen) = random_choice(edit rng, library, file)
    else return :tag(file, random_divided_label(edit rng, library.vocabulary))

  holding = folders.filter(folder => file.starts_with(folder) or rng.chance(0.2))
  :decide(rng.choice(holding) else "a/", tagged, chosen)
}

fn random_divided_label(edit rng: Rng, vocabulary: Vocabulary) -> Reference {
  divided = List
    .filled_by(vocabulary.lineage.count(), label => Size(label))
    .filter(label => vocabulary.lineage.heirs([label]).size > 1)
  label = rng.choice(divided.first_items(2)) else return random_label(edit rng, vocabulary)
  refer_to(edit rng, vocabulary, label)
}

// Usually of a decision that stands, though not always for that folder.
fn random_withdrawal(edit rng: Rng, library: Library) -> Request {
  folder = pick(edit rng, folders)
  scope = rng.choice(library.catalog.decisions.standing.keys())
    else return :withdraw(folder, random_label(edit rng, library.vocabulary))
  tagged = refer_to(edit rng, library.vocabulary, scope.label)
  :withdraw(if rng.chance(0.5) { scope.folder } else { folder }, tagged)
}

// Often by a label, current or retired, that has ended up where one of the file's tags may have.
fn random_removal(edit rng: Rng, library: Library, file: Str) -> Request {
  vocabulary = library.vocabulary
  lineage = vocabulary.lineage
  if rng.chance(0.5) and rng.choice(library.catalog.undecided_tags(file)) is some(tag) {
    related = List
      .filled_by(lineage.count(), label => Size(label))
      .filter(label => lineage.heirs([label]).has_any(tag.options(lineage)))
    label = pick(edit rng, related)
    return :untag(file, refer_to(edit rng, vocabulary, label))
  }

  :untag(file, random_label(edit rng, vocabulary))
}

// Usually of the newest label that `create` made, which is the likeliest to be unused.
fn random_drop(edit rng: Rng, vocabulary: Vocabulary) -> Request {
  created = List
    .filled_by(vocabulary.lineage.count(), label => Size(label))
    .filter(label => vocabulary.lineage.is_original(label))
  if rng.chance(0.8) and created.last() is some(label) {
    return :drop(refer_to(edit rng, vocabulary, label))
  }

  :drop(random_label(edit rng, vocabulary))
}

// What another office might do with a label that's being dropped.
pub fn random_crossing(edit rng: Rng, library: Library, label: Reference) -> Request {
  name = random_name(edit rng)
  match rng.below(5) {
    0 => :rename(label, name)
    1 => :combine([label, random_label(edit rng, library.vocabulary)], name)
    2 => :split(label, [name, random_name(edit rng)])
    3 => :save_search(name, [Clause { labels: [label] }])
    else => :tag(pick(edit rng, files), label)
  }
}

pub fn random_request(edit rng: Rng, library: Library) -> Request {
  vocabulary = library.vocabulary
  label = random_label(edit rng, vocabulary)
  name = random_name(edit rng)
  file = pick(edit rng, files)
  count = pick(edit rng, [0, 1, 2, 2, 2, 2, 2, 3, 3, 3, 4, 4])
  match rng.below(20) {
    0 | 16 => :create(name)
    1 | 2 => :rename(label, name)
    3 | 4 | 5 => :combine(random_labels(edit rng, vocabulary, count), name)
    6 | 7 => :split(label, List.filled_by(count, _ => random_name(edit rng)))
    8 | 9 => :tag(file, label)
    10 => random_removal(edit rng, library, file)
    11 => :save_search(name, random_query(edit rng, vocabulary))
    12 | 13 | 14 => random_decision(edit rng, library, file)
    15 => random_withdrawal(edit rng, library)
    17 => random_drop(edit rng, vocabulary)
    else => random_choice(edit rng, library, file)
  }
}

// The request as another office might type it, with other spellings and in another order.
pub fn reworded(edit rng: Rng, request: Request) -> Request {
  match request {
    :create(name) => :create(respelled(edit rng, name))
    :rename(label, name) => :rename(label, respelled(edit rng, name))
    :combine(labels, name) => :combine(shuffled(edit rng, labels), respelled(edit rng, name))
    :split(label, parts) =>
      :split(label, shuffled(edit rng, parts).map(name => respelled(edit rng, name)))
    :save_search(name, query) => :save_search(respelled(edit rng, name), query)
    :drop(_) | :tag(_, _) | :untag(_, _) | :choose(_, _, _) | :decide(_, _, _) | :withdraw(_, _) =>
      request
  }
}

fn shuffled<T: Copy>(edit rng: Rng, items: [T]) -> List<T> {
  var list = copy items
  rng.shuffle(edit list)
  list
}
