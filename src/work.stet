// Gives each translation a verdict, and each language a ranked list of work.
import ./assembly { Library, Version }
import ./catalog { Translation }
import ./compare { Change }
import ./figures { priority }

// A translation with no changes is up to date.
pub type Verdict = compared(List<Change>) | unverified(Text)

pub data Finding { translation: Translation, verdict: Verdict }

pub data Task { translation: Translation, change: Change }
pub data Unverified { translation: Translation, reason: Text }

pub data WorkList {
  language: Text,
  tasks: List<Task> = [],
  unverified: List<Unverified> = [],
  outdated: List<Translation> = [],
  up_to_date: List<Translation> = [],
}

spec fn has_source(library: Library, translation: Translation) -> Bool {
  translation.revision is some(revision)
    and library.versions.get(Version { page: translation.original_path(library.origin), revision })
      is some(:found(document))
    and document.outline.revisions == [revision]
}

pub fn verdict(library: Library, translation: Translation) -> Verdict {
  // Without a page that says it's the source revision, a translation is unverified.
  claim result is :unverified(_) or has_source(library, translation)

  // Otherwise it has all the changes between what the translator saw and what readers see today.
  spec path = translation.original_path(library.origin)
  claim if library.assemble(translation.source(library.origin), path) returns source
      and library.assemble(:current, path) returns current {
    result is :compared(changes) and changes == compare.changes(source, current)
  } else {
    result is :unverified(_)
  }

  page = translation.original_path(library.origin)
  source = library.assemble(translation.source(library.origin), page) catch e {
    return :unverified(e.reason)
  }

  current = library.assemble(:current, page) catch e { return :unverified(e.reason) }
  :compared(compare.changes(source, current))
}

pub fn findings(library: Library, translations: [Translation]) -> List<Finding> {
  claim result.size == translations.size
  claim every at, translation in translations {
    identical(result[at].translation, translation)
      and result[at].verdict == verdict(library, translation)
  }

  translations.map(translation => Finding { translation, verdict: verdict(library, translation) })
}

// Returns a list for each language, in the order of their names.
pub fn lists(found: [Finding]) -> List<WorkList> {
  claim every finding in found {
    any list in result { list.language == finding.translation.language }
  }

  claim every later in 0..result.size {
    every earlier in 0..later { result[earlier].language < result[later].language }
  }

  claim every list in result { is_ranked(list.tasks) }
  claim every list in result {
    list.is_for(found.filter(finding => finding.translation.language == list.language))
  }

  languages = Set.of(found.map(finding => finding.translation.language[..])).keys().sorted()
  languages.map(language => WorkList(language, found))
}

// Each translation is where its verdict says, once, and there's a task for each of its changes.
pub spec fn WorkList.is_for(self, found: [Finding]) -> Bool {
  identical(@up_to_date, found.filter(f => f.verdict is :compared([])).map(f => f.translation))
    and identical(
      @outdated,
      found.filter(f => f.verdict is :compared([_, ..])).map(f => f.translation),
    )
    and identical(@unverified, found.flat_map(f => f.doubts()))
    and is_permutation(@tasks, found.flat_map(f => f.tasks()))
}

spec fn Finding.doubts(self) -> [Unverified] {
  if @verdict is :unverified(reason) {
    [Unverified { translation: @translation, reason }]
  } else {
    []
  }
}

spec fn Finding.tasks(self) -> [Task] {
  if @verdict is :compared(changes) {
    changes.map(change => Task { translation: @translation, change })
  } else {
    []
  }
}

fn WorkList.new(language: Str, found: [Finding]) -> WorkList {
  claim result.language == language and is_ranked(result.tasks)
  claim result.is_for(found.filter(finding => finding.translation.language == language))

  var list = WorkList { language }
  for at, finding in found {
    spec own = found[..at].filter(f => f.translation.language == language)

    invariant list.language == language
    invariant identical(
      list.up_to_date,
      own.filter(f => f.verdict is :compared([])).map(f => f.translation),
    )
    invariant identical(
      list.outdated,
      own.filter(f => f.verdict is :compared([_, ..])).map(f => f.translation),
    )
    invariant identical(list.unverified, own.flat_map(f => f.doubts()))
    invariant identical(list.tasks, own.flat_map(f => f.tasks()))

    if finding.translation.language == language { list.record(finding) }
  }

  rank(edit list.tasks)
  list
}

fn WorkList.record(edit self, finding: Finding) {
  translation = finding.translation
  match finding.verdict {
    :unverified(reason) => @unverified.push(Unverified { translation, reason })
    :compared([]) => @up_to_date.push(translation)
    :compared(changes) => {
      @outdated.push(translation)
      @tasks.append(changes.map(change => Task { translation, change }))
    }
  }
}

// Tasks of one kind stay in the order of the catalog, and of each page.
fn rank(edit tasks: List<Task>) {
  claim is_ranked(tasks) and is_permutation(tasks, old tasks)

  tasks.sort_by(task => Int(task.change.kind))
}

// Amounts come first, then deadlines, other numbers, links, and last of all wording.
spec fn is_ranked(tasks: [Task]) -> Bool {
  every later in 0..tasks.size {
    every earlier in 0..later {
      priority(tasks[earlier].change.kind) <= priority(tasks[later].change.kind)
    }
  }
}
