// outdated SITE CATALOG [--language NAME] [--json] [--cache FOLDER]
//
// Compares a site's pages with the revisions that their translations were made from, and prints a
// ranked list of work for each language.
import cli
import io
import settings
import system
import ./cache
import ./catalog { Catalog }
import ./crawl
import ./report
import ./site
import ./work { Finding }

// Lists the passages where translations have fallen behind their originals.
data Options {
  site: cli.Setting,
  catalog: cli.File,
  language: List<Text>,  // check only this language
  json: Bool,            // print JSON
  cache: cli.File?,      // keep fetched pages here, and not in .outdated-cache
}

Options is cli.Cli {
  site as "SITE", catalog as "CATALOG", language as "--language NAME", cache as "--cache FOLDER"
}

table Outcome | exit_code: u8 {
  up_to_date  | 0
  outdated    | 1
  bad_input   | 2
  unverified  | 3
  output_lost | 4
}

type Failure { outcome: Outcome, message: Text }

fn bad_input(take message: Text) -> Failure { Failure { outcome: :bad_input, message } }

fn read_catalog(options: Options) -> Catalog {
  // The only translations that are left out are those in other languages.
  claim if succeeds {
    any catalog.parse(_) returned whole {
      identical(result.translations, whole.translations.filter(translation => {
        options.language.is_empty() or options.language.has(translation.language)
      }))
    }
  }

  contents = io.read(options.catalog.path()) catch e { fail bad_input("{e}") }
  var listed = catalog.parse(contents) catch e { fail bad_input("the catalog is invalid: {e}") }
  if options.language.is_empty() { return listed }

  // A mistyped language would otherwise pass as one that has no work to do.
  for language in options.language {
    if not listed.translations.any(translation => translation.language == language) {
      fail bad_input("the catalog has no translations in {language}")
    }
  }

  listed.translations.retain(translation => options.language.has(translation.language))
  listed
}

// Unverified comes first, since it means that the lists may be incomplete.
fn outcome_of(found: [Finding]) -> Outcome {
  claim result.exit_code == exit_code_for(found)

  if found.any(finding => finding.verdict is :unverified(_)) { return :unverified }
  if found.any(finding => finding.verdict is :compared([_, ..])) { :outdated } else { :up_to_date }
}

// As README.md gives it. 0 means that every translation was compared, and that none had a change.
spec fn exit_code_for(found: [Finding]) -> Int {
  if every finding in found { finding.verdict is :compared([]) } { return 0 }
  if every finding in found { finding.verdict is :compared(_) } { 1 } else { 3 }
}

fn print_lists(found: [Finding], is_json: Bool) {
  claim if succeeds {
    spec lists = work.lists(found)
    io.printed() == if is_json { report.as_json(lists) } else { report.as_text(lists) }
  }

  lists = work.lists(found)
  output = if is_json { report.as_json(lists) } else { report.as_text(lists) }
  io.with_stdout(add => add(output)) catch e {
    fail Failure { outcome: :output_lost, message: "the output is incomplete: {e.text()}" }
  }
}

fn run(options: Options) -> Outcome {
  // The findings are for the whole catalog, and they decide both the output and the exit code.
  claim before work.findings(library, translations) {
    (any read_catalog(_) returned listed { identical(translations, listed.translations) })
      and any crawl.gather(_, _, _) returned gathered { identical(library, gathered) }
  }

  claim before print_lists(found, is_json) {
    is_json == options.json and last work.findings returned all and identical(found, all)
  }

  claim if succeeds {
    any print_lists(found, _) returned _ { result.exit_code == exit_code_for(found) }
  }

  claim print_lists.calls.size <= 1
  claim never uses Stdout except [print_lists]
  claim if fails failure { failure.outcome is :bad_input | :output_lost }

  url = settings.parse_url(options.site.setting())
    else fail bad_input("SITE has to be an http or https URL")
  pages = site.at(url) catch e { fail bad_input("SITE is invalid: {e.operator_message()}") }
  listed = read_catalog(options)
  saved = cache.open(options.cache?.path() else ".outdated-cache") catch e { fail bad_input("{e}") }

  found = work.findings(crawl.gather(pages, saved, listed), listed.translations)
  print_lists(found, options.json)
  outcome_of(found)
}

fn main() -> u8 {
  claim every run(_) returned outcome { result == outcome.exit_code }
  claim if run failed _ { result is 2 | 4 }
  claim after cli.read(_, _, _, _, _) returned _ { run called }

  options = cli.read<Options>("outdated") catch e { return cli.report(e) }
  outcome = run(options) catch e {
    return io.report(e.outcome.exit_code, "outdated: {system.unquoted_line(e.message)}")
  }

  outcome.exit_code
}
