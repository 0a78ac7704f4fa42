// These tests run the real main against a fake site, on a simulated machine.
import codec
import json { Json }
import sha256
import tasks
import server/scenarios {
  CommandResult, FakeResponse, PeerRequest, Peers, peer_address, run_command, set_peer, write_file,
}

with scenarios

// ## The fake site

type Validator = etag | date | date_of_this_second

// Where a revision is served from, once its page has been redirected.
type OldRevision = in_place | at_target | at_revision_of_target

// `history` has each page's revisions, from 1. A redirect is from a path to a path.
shared type Government {
  history: Map<Text, List<Text>> = Map(),
  lost_revisions: Set<(Text, Int)> = Set(),
  redirects: Map<Text, Text> = Map(),
  old_revision: OldRevision = :in_place,
  ignores_revisions: Bool = false,
  names_revisions: Bool = true,
  validator: Validator = :etag,
  // Each revision is dated before the last, as when files are restored from a backup.
  dates_fall: Bool = false,
  // A 304 has no headers about the page, as in Python's http.server.
  sends_bare_304: Bool = false,
  // The status of each response so far.
  statuses: List<Int> = [],
}

Government is Peers {
  fn respond(edit self, request: PeerRequest) -> FakeResponse {
    response = @response_to(request)
    @statuses.push(response.status)
    response
  }
}

fn Government.response_to(self, request: PeerRequest) -> FakeResponse {
  path = "/{request.route[1..].join("/")}"
  asked = request.query.get("revision")?.to_int()
  if (asked is none or @old_revision is not :in_place) and @redirects.get(path) is some(target) {
    query = if @old_revision is :at_revision_of_target and asked is some(number) {
      "?revision={number}"
    } else {
      ""
    }

    return FakeResponse { status: 301, headers: [("location", "{target}{query}")] }
  }

  if asked is some(number) and @lost_revisions.has((path, number)) {
    return FakeResponse { status: 404 }
  }

  revisions = @history.get(path) else return FakeResponse { status: 404 }
  number = if @ignores_revisions { revisions.size } else { asked else revisions.size }
  html = revisions.get(number - 1) else return FakeResponse { status: 404 }
  meta = if @names_revisions { "<meta name=revision content={number}>" } else { "" }
  date = "Mon, 01 Mar 2027 09:00:59 GMT"
  second = if @dates_fall { 58 - number } else { number }
  (header, condition, value): (Text, Text, Text) = match @validator {
    :etag => ("etag", "if-none-match", "\"{number}\"")
    :date => ("last-modified", "if-modified-since", date.replace("59", second.zero_pad(2)))
    :date_of_this_second => ("last-modified", "if-modified-since", date)
  }

  is_unchanged = request.header(condition) is some(had)
    and if @validator is :etag { value == had } else { value <= had }
  if is_unchanged and @sends_bare_304 { return FakeResponse { status: 304 } }

  FakeResponse {
    status: if is_unchanged { 304 } else { 200 },
    headers: [(header, value), ("date", date)],
    body: "{meta}<main>{html}</main>",
  }
}

with Peers = Government {}

fn publish(page: Str, html: Str) { Peers.history.get_or_insert(page, []).push(html) }

// ## Running the tool

const catalog_json = """
  \{"revision_address": "\{page}?revision=\{revision}", "translations": [
    \{"language": "cy", "page": "/cy/a", "original": "/a", "revision": "1",
      "notices": \{"/n": "1"}},
    \{"language": "pl", "page": "/pl/a", "original": "/a", "revision": "1",
      "notices": \{"/n": "1"}},
    \{"language": "pl", "page": "/pl/b", "original": "/b", "revision": "1",
      "notices": \{"/n": "1"}}
  ]}
  """

fn with_site(scene: fn()) {
  publish("/a", `<p>Apply by 5 April.<p data-include="/n">`)
  publish("/b", `<p>Call us.<p data-include="/n">`)
  publish("/n", "Get £5.")
  scenarios.run(main, autostart: false, files: [("catalog.json", catalog_json)], scene)
}

fn check(options: Str = "") -> CommandResult {
  run_command("{peer_address("site")} catalog.json {options}")
}

const all_up_to_date = """
  cy: 0 outdated, 0 unverified, 1 up to date

  pl: 0 outdated, 0 unverified, 2 up to date

  """

// ## Comparing

test "translations of unchanged pages are up to date, and each version is fetched once" {
  with_site(() => {
    expect check() == CommandResult { stdout: all_up_to_date }
    expect Peers.statuses.size == 6
  })
}

test "a paragraph that moved leaves its translations up to date" {
  with_site(() => {
    publish("/a", `<p data-include="/n"><p>Apply by 5 April.`)
    expect check() == CommandResult { stdout: all_up_to_date }
  })
}

test "a changed notice is listed for every page that includes it" {
  with_site(() => {
    publish("/n", "Get £6.")
    run = check()
    expect run.exit_code == 1 and run.stdout.count("£5 → £6") == 3
    expect ["/cy/a", "/pl/a", "/pl/b"].all(page => run.stdout.contains("amount: {page} "))
  })
}

test "one language can be checked, and printed as JSON" {
  with_site(() => {
    publish("/b", "Write to us.")
    stdout = `[{"language":"cy","work":[],"unverified":[],"outdated":[],"up_to_date":["/cy/a"]}]`
    expect check("--language cy --json") == CommandResult { stdout: "{stdout}\n" }
  })
}

test "a revision's links start from its page, and not from the archive" {
  with_site(() => {
    write_file("catalog.json", catalog_json.replace(`{page}?`, `/archive{page}?`))
    html = `<a href="form">Apply</a><p data-include="n">`
    for page in ["/a", "/b", "/archive/a", "/archive/b"] { Peers.history[page] = [html] }
    publish("/archive/n", "Get £5.")
    expect check() == CommandResult { stdout: all_up_to_date }
  })
}

test "a notice with a query in its address can be checked" {
  with_site(() => {
    Peers.history["/b"] = [`<p data-include="/n?id=5">`]
    write_file("catalog.json", catalog_json.replace(`"/n": "1"`, `"/n": "1", "/n?id=5": "1"`))
    publish("/n", "Get £6.")
    expect check().stdout.count("£5 → £6") == 3
  })
}

test "a new base changes where a page's links lead" {
  with_site(() => {
    Peers.history["/b"] = [2026, 2027].map(year => "<base href=/{year}/><a href=form>Apply</a>")
    expect check().stdout.contains("/2026/form → /2027/form")
  })
}

test "a notice's address starts from the base too, unless it's within the page" {
  with_site(() => {
    Peers.history["/b"] = [`<base href=/x/><p id=own>Call.<p data-include=#own><p data-include=n>`]
    Peers.history["/x/n"] = ["Pay £1.", "Pay £2."]
    write_file("catalog.json", catalog_json.replace(`"/n": "1"`, `"/n": "1", "/x/n": "1"`))
    expect check().stdout.contains("£1 → £2")
  })
}

test "a page is followed to its new address" {
  with_site(() => {
    publish("/new/b", `<p>Call us.<p data-include="../n">`)
    Peers.redirects["/b"] = "/new/b"
    expect check() == CommandResult { stdout: all_up_to_date }
  })
}

// ## Unverified translations

fn expect_unverified(count: Int, reason: Str) {
  run = check()
  expect run.exit_code == 3
  expect run.stdout.count("  unverified: ") == count and run.stdout.count(reason) == count
}

test "a missing revision leaves only its own translations unverified" {
  with_site(() => {
    write_file(
      "catalog.json",
      catalog_json.replace(`"/b", "revision": "1"`, `"/b", "revision": "9"`),
    )
    expect_unverified(1, "can't get revision 9 of /b: status 404")
  })
}

test "today's page isn't taken for an old revision" {
  with_site(() => {
    publish("/n", "Get £6.")
    Peers.ignores_revisions = true
    expect_unverified(3, "can't get revision 1 of /n: the site sent revision 2")
    Peers.names_revisions = false
    Peers.validator = :date
    expect_unverified(3, "the page doesn't say which revision it is")
  })
}

test "nor is a page that names the old revision as well as its own" {
  with_site(() => {
    publish("/b", "Write to us.<meta name=revision content=1>")
    Peers.ignores_revisions = true
    expect_unverified(1, "can't get revision 1 of /b: the site sent revision 2 and 1")
  })
}

test "a withdrawn page isn't up to date because it and its revision lead to one other page" {
  with_site(() => {
    publish("/withdrawn", "This guidance has been withdrawn.")
    Peers.redirects["/b"] = "/withdrawn"
    Peers.old_revision = :at_target
    expect_unverified(1, "can't get revision 1 of /b: it leads to /withdrawn")
  })
}

test "nor because the redirect keeps the query, and the other page has such a revision" {
  with_site(() => {
    publish("/withdrawn", "This guidance has been withdrawn.")
    Peers.redirects["/b"] = "/withdrawn"
    Peers.old_revision = :at_revision_of_target
    expect_unverified(1, "can't get revision 1 of /b: it leads to /withdrawn?revision=1")
  })
}

test "wherever a page or a notice is redirected, no other page stands in for its revision" {
  with_site(() => {
    (moved, count) = each(("/b", 1), ("/n", 3))
    publish("/other", "Get £6.")
    if each(false, true) { publish("/other", "Get £7.") }
    Peers.redirects[moved] = "/other"
    Peers.old_revision = each(:at_target, :at_revision_of_target)

    // Once the pages embed the other one, nothing asks for today's /n.
    if each(false, true) {
      for page in ["/a", "/b"] { publish(page, `<p data-include="/other">`) }
    }

    expect_unverified(count, "can't get revision 1 of {moved}: ")
  })
}

test "nothing is up to date while the site is down" {
  with_site(() => {
    expect check().exit_code == 0
    set_peer("site", :status(503))
    expect_unverified(3, "status 503")
  })
}

test "notices that go on and on are given up" {
  with_site(() => {
    publish("/b", `<p data-include="/n0">`)
    for depth in 0..20 { publish("/n{depth}", "x<p data-include=/n{depth + 1}>") }
    expect_unverified(1, "/n10 is more than 10 notices deep")
  })
}

// ## Skipping unchanged pages

test "only the pages that changed are sent again, and the work is still listed" {
  with_site(() => {
    Peers.validator = each(:etag, :date)
    _ = check()
    publish("/n", "Get £6.")
    Peers.statuses = []
    first = check()
    expect first.stdout.count("£5 → £6") == 3
    expect Peers.statuses.sorted() == [200, 304, 304, 304, 304, 304]

    Peers.statuses = []
    expect check() == first
    expect Peers.statuses == [304, 304, 304, 304, 304, 304]
  })
}

test "a second edit within one second isn't missed" {
  with_site(() => {
    Peers.validator = :date_of_this_second
    _ = check()
    publish("/n", "Get £6.")
    expect check().stdout.count("£5 → £6") == 3
  })
}

test "a page that's rolled back to an older date isn't missed" {
  with_site(() => {
    Peers.validator = :date
    Peers.dates_fall = true
    Peers.sends_bare_304 = each(false, true)
    _ = check()
    publish("/n", "Get £6.")
    expect check().stdout.count("£5 → £6") == 3
  })
}

test "a redirect to another page with the same etag isn't taken for no change" {
  with_site(() => {
    _ = check()
    publish("/other", "Get £6.")
    Peers.redirects["/n"] = "/other"
    expect check().stdout.count("£5 → £6") == 3
  })
}

test "a saved revision isn't used once the site has lost it" {
  with_site(() => {
    _ = check()
    Peers.history["/b"] = []
    expect_unverified(1, "can't get revision 1 of /b: status 404")
  })
}

test "a damaged cache is fetched again" {
  with_site(() => {
    _ = check("--cache saved")
    address = "{peer_address("site")}/n"
    write_file("saved/{codec.hex(sha256.sha256(address))}.json", each("", `{"address":`))
    Peers.statuses = []
    expect check("--cache saved") == CommandResult { stdout: all_up_to_date }
    expect Peers.statuses.count(status => status == 200) == 1
  })
}

test "whatever fails, an outdated translation is never called up to date" {
  with_site(() => {
    _ = check()
    publish("/n", "Get £6.")
    run = simulate(() => check())
    expect run.exit_code != 0
    expect run.stdout.count(" up to date") == run.stdout.count(" 0 up to date")
    expect check().stdout.count("£5 → £6") == 3
  })
}

test "two runs can share a cache" {
  with_site(() => {
    publish("/n", "Get £6.")
    runs = simulate(only: [], () => tasks.map_index(2, _ => check()))
    expected = check("--cache unshared")
    expect runs == [expected, expected] and check() == expected
  })
}

// ## A site over time, against a model

// Each page is translated, and can be a notice in those before it.
type Topic = housing | pension | helpline | rates
type Pounds = Int where 1 <= it <= 3

type Step =
  | set_amount(Topic, Pounds)
  | toggle_notice(Topic, Topic)
  | retranslate(Topic)
  | lose_latest_revision(Topic)
  | check

type Steps = List<Step> where it.size <= 12

data Draft { revision: Int, pounds: Pounds, notices: List<Topic> }

// The site at one time, with a draft for each topic.
type Snapshot = List<Draft>

data Listed is Json {
  work: List<ListedTask>,
  unverified: List<ListedDoubt>,
  outdated: List<Text>,
  up_to_date: List<Text>,
}

data ListedTask { page: Text, was: List<Text>, now: List<Text> }
data ListedDoubt { page: Text }

fn wording(topic: Topic, site: Snapshot) -> Text {
  "For {topic.name}, get £{site[Int(topic)].pounds}."
}

fn publish_draft(topic: Topic, site: Snapshot) {
  embeds = site[Int(topic)].notices.map(notice => "<p data-include=/{notice.name}>")
  publish("/{topic.name}", "<p>{wording(topic, site)}{embeds.join("")}")
}

fn shown_on(topic: Topic, site: Snapshot) -> List<Topic> {
  [topic] + site[Int(topic)].notices.flat_map(notice => shown_on(notice, site))
}

// Returns what `texts` has more often than `others` does.
fn excess(take texts: List<Text>, others: [Text]) -> List<Text> {
  for other in others {
    if texts.find(other) is some(at) { _ = texts.remove(at) }
  }

  texts.sorted()
}

// `seen` has the site as each topic's translator saw it.
fn write_catalog(seen: [Snapshot]) {
  translations = Topic.all.map(topic => {
    site = seen[Int(topic)]
    notices = Topic.all.map(notice => "\"/{notice.name}\": \"{site[Int(notice)].revision}\"")
    """
      \{"language": "cy", "page": "{topic.name}", "original": "/{topic.name}",
        "revision": "{site[Int(topic)].revision}", "notices": \{{notices.join(",")}}}
      """
  })

  write_file(
    "catalog.json",
    `{"revision_address": "{page}?revision={revision}", "translations": [`
      + translations.join(",")
      + "]}",
  )
}

fn expect_lists_as_modeled(seen: [Snapshot], today: Snapshot) {
  write_catalog(seen)
  run = check("--json")
  [listed] = json.decode<List<Listed>>(run.stdout) else panic("there's one language")

  var unverified = List<Text>(), outdated = List<Text>(), up_to_date = List<Text>()
  for topic in Topic.all {
    source = seen[Int(topic)]
    was = shown_on(topic, source).map(shown => wording(shown, source))
    now = shown_on(topic, today).map(shown => wording(shown, today))
    is_lost = shown_on(topic, source)
      .any(shown => Peers.lost_revisions.has(("/{shown.name}", source[Int(shown)].revision)))
    work = listed.work.filter(task => task.page == topic.name)
    if is_lost {
      unverified.push(topic.name)
      expect work.is_empty()
      continue
    }

    if was.sorted() == now.sorted() {
      up_to_date.push(topic.name)
    } else {
      outdated.push(topic.name)
    }

    expect work.flat_map(task => task.was).sorted() == excess(was, now)
    expect work.flat_map(task => task.now).sorted() == excess(now, was)
  }

  expect listed.unverified.map(doubt => doubt.page) == unverified
  expect listed.outdated == outdated and listed.up_to_date == up_to_date
  expect run.exit_code == if unverified.size > 0 { 3 } else if outdated.size > 0 { 1 } else { 0 }
}

test "the lists follow pages and notices as they're edited, retranslated and lost" (
  steps: Steps,
  validator: Validator,
  dates_fall: Bool,
  sends_bare_304: Bool,
) {
  with_site(() => {
    Peers.validator = validator
    Peers.dates_fall = dates_fall
    Peers.sends_bare_304 = sends_bare_304
    embedded: List<List<Topic>> = [[:helpline], [:helpline], [:rates], []]
    var today: Snapshot = embedded.map(notices => Draft { revision: 1, pounds: 1, notices })
    for topic in Topic.all { publish_draft(topic, today) }
    var seen = Topic.all.map(_ => today)
    for step in steps + [:check] {
      match step {
        :set_amount(topic, pounds) => {
          today[Int(topic)].pounds = pounds
          today[Int(topic)].revision += 1
          publish_draft(topic, today)
        }
        :toggle_notice(topic, notice) => if Int(topic) < Int(notice) {
          edit draft = today[Int(topic)]
          if draft.notices.has(notice) {
            draft.notices.retain(other => other != notice)
          } else {
            draft.notices.push(notice)
          }

          draft.revision += 1
          publish_draft(topic, today)
        }
        :retranslate(topic) => seen[Int(topic)] = today
        :lose_latest_revision(topic) =>
          _ = Peers.lost_revisions.add(("/{topic.name}", today[Int(topic)].revision))
        :check => expect_lists_as_modeled(seen, today)
      }
    }
  })
}

// ## Mistakes

test "bad input is refused before anything is fetched" {
  with_site(() => {
    expect check("--language fr")
      == CommandResult { exit_code: 2, stderr: "outdated: the catalog has no translations in fr\n" }
    expect run_command("gov.example catalog.json").exit_code == 2
    expect run_command("{peer_address("site")} missing.json").exit_code == 2
    write_file("catalog.json", "[]")
    expect check().exit_code == 2
    expect Peers.statuses.is_empty()
  })
}
