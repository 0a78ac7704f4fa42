// Gives each translation a verdict, and each language a ranked list of work.
import ./assembly { Library, Version }
import ./catalog { Translation }
import ./compare { Change }
import ./figures { priority }

// A translation with no changes is up to date.
pub type Verdict = compared(List<Change>) | unverified(Text)

pub data Task { translation: Translation, change: Change }
pub data Unverified { translation: Translation, reason: Text }

pub data WorkList {
  language: Text,
  tasks: List<Task> = [],
  unverified: List<Unverified> = [],
  outdated: List<Translation> = [],
  up_to_date: List<Translation> = [],
}

spec fn has_source(library: Library, translation: Translation) -> Bool {
  translation.revision is some(revision)
    and library.versions.get(Version { page: translation.original_path(library.origin), revision })
      is some(:found(document))
    and document.outline.revisions == [revision]
}

pub fn verdict(library: Library, translation: Translation) -> Verdict {
  // Without a page that says it's the source revision, a translation is unverified.
  claim result is :unverified(_) or has_source(library, translation)

  // Otherwise it has all the changes between what the translator saw and what readers see today.
  spec path = translation.original_path(library.origin)
  claim if library.assemble(translation.source(library.origin), path) returns source
      and library.assemble(:current, path) returns current {
    result is :compared(changes) and changes == compare.changes(source, current)
  } else {
    result is :unverified(_)
  }

  page = translation.original_path(library.origin)
  source = library.assemble(translation.source(library.origin), page) catch e {
    return :unverified(e.reason)
  }

  current = library.assemble(:current, page) catch e { return :unverified(e.reason) }
  :compared(compare.changes(source, current))
}

// Returns a list for each language, in the order of their names.
pub fn lists(library: Library, translations: [Translation]) -> List<WorkList> {
  claim every list in result { is_ranked(list.tasks) }

  var by_language = Map<Text, WorkList>()
  for translation in translations {
    language = translation.language
    edit list = by_language.get_or_insert(language, WorkList { language })
    list.record(translation, verdict(library, translation))
  }

  for _, edit list in by_language { rank(edit list.tasks) }
  by_language.values().sorted_by(list => list.language[..])
}

fn WorkList.record(edit self, translation: Translation, take outcome: Verdict) {
  match take outcome {
    :unverified(reason) => @unverified.push(Unverified { translation, reason })
    :compared(changes) if changes.is_empty() => @up_to_date.push(translation)
    :compared(changes) => {
      @outdated.push(translation)
      for change in take changes { @tasks.push(Task { translation, change }) }
    }
  }
}

// Tasks of one kind stay in the order of the catalog, and of each page.
fn rank(edit tasks: List<Task>) {
  claim is_ranked(tasks) and is_permutation(tasks, old tasks)

  tasks.sort_by(task => Int(task.change.kind))
}

// Amounts come first, then deadlines, other numbers, links, and last of all wording.
spec fn is_ranked(tasks: [Task]) -> Bool {
  every later in 0..tasks.size {
    every earlier in 0..later {
      priority(tasks[earlier].change.kind) <= priority(tasks[later].change.kind)
    }
  }
}
