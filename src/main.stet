// outdated SITE CATALOG [--language NAME] [--json] [--cache FOLDER]
//
// Compares a site's pages with the revisions that their translations were made from, and prints a
// ranked list of work for each language.
import cli
import io
import settings
import system
import ./cache
import ./catalog { Catalog }
import ./crawl
import ./report
import ./site
import ./work { WorkList }

// Lists the passages where translations have fallen behind their originals.
data Options {
  site: cli.Setting,
  catalog: cli.File,
  language: List<Text>,  // check only this language
  json: Bool,            // print JSON
  cache: cli.File?,      // keep fetched pages here, and not in .outdated-cache
}

Options is cli.Cli {
  site as "SITE", catalog as "CATALOG", language as "--language NAME", cache as "--cache FOLDER"
}

table Outcome | exit_code: u8 {
  up_to_date  | 0
  outdated    | 1
  bad_input   | 2
  unverified  | 3
  output_lost | 4
}

type Failure { outcome: Outcome, message: Text }

fn bad_input(take message: Text) -> Failure { Failure { outcome: :bad_input, message } }

fn read_catalog(options: Options) -> Catalog {
  contents = io.read(options.catalog.path()) catch e { fail bad_input("{e}") }
  var listed = catalog.parse(contents) catch e { fail bad_input("the catalog is invalid: {e}") }
  if options.language.is_empty() { return listed }

  // A mistyped language would otherwise pass as one that has no work to do.
  for language in options.language {
    if not listed.translations.any(translation => translation.language == language) {
      fail bad_input("the catalog has no translations in {language}")
    }
  }

  listed.translations.retain(translation => options.language.has(translation.language))
  listed
}

// Unverified comes first, since it means that the lists may be incomplete.
fn outcome_of(lists: [WorkList]) -> Outcome {
  if lists.any(list => not list.unverified.is_empty()) { return :unverified }
  if lists.any(list => not list.tasks.is_empty()) { :outdated } else { :up_to_date }
}

fn run(options: Options) -> Outcome {
  url = settings.parse_url(options.site.setting())
    else fail bad_input("SITE has to be an http or https URL")
  pages = site.at(url) catch e { fail bad_input("SITE is invalid: {e.operator_message()}") }
  listed = read_catalog(options)
  saved = cache.open(options.cache?.path() else ".outdated-cache") catch e { fail bad_input("{e}") }

  library = crawl.gather(pages, saved, listed)
  lists = work.lists(work.findings(library, listed.translations))
  output = if options.json { report.as_json(lists) } else { report.as_text(lists) }
  io.with_stdout(add => add(output)) catch e {
    fail Failure { outcome: :output_lost, message: "the output is incomplete: {e.text()}" }
  }

  outcome_of(lists)
}

fn main() -> u8 {
  options = cli.read<Options>("outdated") catch e { return cli.report(e) }
  outcome = run(options) catch e {
    return io.report(e.outcome.exit_code, "outdated: {system.unquoted_line(e.message)}")
  }

  outcome.exit_code
}
