// A slow model of `apply` and `drain`, written from README.md and NOTES.md. It takes the rows or
// links one by one, tries every path and tag for each, and knows ports and trunks only by name.
import random { Rng }
import ./fabric { Fabric }
import ./samples { Member, Mesh, SmallSwitch }
import ./tags { Tag, TagRange }

data Port { member: Member, switch: SmallSwitch }

Port is Shown {
  fn text(self) -> Text { "{@member}{@switch}" }
}

// The names of some trunks, in order.
type Via = List<Text>

type Verb = reserve | move | cancel
data Row { verb: Verb, name: Text, from: Port, to: Port, tags: TagRange?, via: Via }

fn Row.text(self) -> Text {
  range = @tags.map(range => "{range}") else ""
  "{@verb},{@name},{@from},{@to},{range},{@via.join(" ")}\n"
}

data Link { name: Text, from: Port, to: Port, via: Via, tag: Int, tags: TagRange }

fn Link.uses(self, segment: Str) -> Bool {
  segment == "{@from}" or segment == "{@to}" or @via.any(trunk => trunk == segment)
}

fn Link.has_members_of(self, row: Row) -> Bool {
  Set.of([@from.member, @to.member]) == Set.of([row.from.member, row.to.member])
}

fn Link.meets(self, row: Row) -> Bool {
  is_forward = row.from == @from and row.to == @to
  if not is_forward and not (row.from == @to and row.to == @from) { return false }
  if row.tags is some(range) and range != @tags { return false }
  row.via.is_empty() or row.via == if is_forward { @via } else { @via.reversed() }
}

type Model {
  paths: List<List<List<Via>>>,  // every path from one switch to another, the best first
  attached: List<List<Text>>,    // each switch's ports and trunks
  links: List<Link> = [],
  closed: List<Text> = [],
  name_count: Size = 6,    // how many links the random rows name
  switch_count: Size = 5,  // how many switches their ports are on
}

fn Model.new(mesh: Mesh) -> Model {
  fabric = samples.fabric_of(mesh)
  paths = List.filled_by(5, from => List.filled_by(5, to => named_paths(fabric, from, to)))
  var attached = List.filled_by(5, i => Member.all.map(member => "{member}{i}"))
  for i, (a, b) in mesh.filter(((a, b)) => a != b) {
    attached[a].push("t{i}")
    attached[b].push("t{i}")
  }

  Model { paths, attached }
}

fn named_paths(fabric: Fabric, from: Size, to: Size) -> List<Via> {
  samples.all_paths(fabric, from, to).map(path => path.map(id => "{fabric.name_of(id)}"))
}

fn Model.paths_for(self, row: Row) -> [Via] { @paths[row.from.switch][row.to.switch] }

fn Model.is_open(self, via: Via) -> Bool { not via.any(trunk => @closed.has(trunk)) }

fn Model.open_paths(self, from: Port, to: Port) -> List<Via> {
  @paths[from.switch][to.switch].filter(via => @is_open(via))
}

fn Model.link_named(self, name: Str) -> Link? { @links.first_where(link => link.name == name) }

// What a row asks for. `kept` is the tag that its link had when it ran.
data Ask { row: Row, tags: TagRange, kept: Int? }

// Twelve links can't use up the tags to 15, so one of those stands for all that are higher.
fn Ask.tag_list(self) -> List<Int> {
  List.filled_by(min(@tags.high, 15) - @tags.low + 1, i => @tags.low + i)
}

fn is_taken(others: [Link], segment: Str, tag: Int) -> Bool {
  others.any(link => link.tag == tag and link.uses(segment))
}

// Returns the best link on these paths that none of the others is in the way of.
fn best_link(others: [Link], ask: Ask, paths: [Via]) -> Link? {
  Row { name, from, to, .. } = ask.row
  var free = List<Link>()
  for via in paths {
    for tag in ask.tag_list() {
      if (via + ["{from}", "{to}"]).any(segment => is_taken(others, segment, tag)) { continue }
      free.push(Link { name, from, to, via, tag, tags: ask.tags })
    }
  }

  free.min_by(link => (link.via.size, link.tag != ask.kept, link.tag))
}

// Returns the port or trunk where the candidates ran out, and the report's words for that.
fn ran_out(others: [Link], candidates: [Int], kind: Str, segments: [Text]) -> (Text, Text)? {
  for segment in segments {
    if candidates.all(tag => is_taken(others, segment, tag)) {
      return (segment, "every candidate tag is taken on {kind} {segment}")
    }
  }

  var left = copy candidates
  for segment in segments {
    left.retain(tag => not is_taken(others, segment, tag))
    if left.is_empty() {
      return (segment, "every remaining candidate tag is taken on {kind} {segment}")
    }
  }

  none
}

// Returns a refusal's `trunk` and `reason` cells.
fn refusal_cells(others: [Link], ask: Ask, path: Via) -> Text {
  ports: List<Text> = ["{ask.row.from}", "{ask.row.to}"]
  asked = ask.tag_list()
  free = asked.filter(tag => ports.all(name => not is_taken(others, name, tag)))
  at_port = ran_out(others, asked, "port", ports)
  at_trunk = ran_out(others, if free.is_empty() { asked } else { free }, "trunk", path)
  reasons = [at_port, at_trunk].filter_map(at => at.map(found => found.1))
  "{at_trunk.map(found => found.0) else ""},{reasons.join("; ")}"
}

type Answer = granted(Text, Link) | blocked(Ask, Text) | closed(Text) | rejected(Text)

fn Model.run_row(edit self, row: Row) -> Answer {
  had = @link_named(row.name)
  others = @links.filter(link => link.name != row.name)
  if row.verb == :cancel {
    link = had else return :rejected("there's no such link")
    @links = others
    return :granted("canceled", link)
  }

  if row.from == row.to { return :rejected("a link needs two different ports") }
  if row.from.member == row.to.member {
    return :rejected("both ports belong to {row.from.member.title}")
  }

  all = copy @paths_for(row)
  if not row.via.is_empty() and not all.has(row.via) {
    return :rejected("via isn't a path from switch s{row.from.switch} to switch s{row.to.switch}")
  }

  if all.is_empty() { return :rejected("no trunks join the two ports' switches") }
  if had is some(link) {
    if link.meets(row) { return :granted("unchanged", link) }
    if row.verb == :reserve { return :rejected("another link has that name") }
    if not link.has_members_of(row) { return :rejected("a move can't change the link's members") }
  } else if row.verb == :move {
    return :rejected("there's no such link")
  }

  if row.via.first_where(trunk => @closed.has(trunk)) is some(trunk) { return :closed(trunk) }
  open = @open_paths(row.from, row.to)
  if open.is_empty() {
    return :rejected("no open trunks join the two ports' switches")
  }

  ask = Ask { row, tags: row.tags else had?.tags else tags.all, kept: had?.tag }
  allowed: List<Via> = if row.via.is_empty() {
    open.filter(via => via.size == open[0].size)
  } else {
    [row.via]
  }

  placed = best_link(others, ask, allowed)
    else return :blocked(ask, refusal_cells(others, ask, allowed[0]))
  @links = others + [placed]
  :granted(if had is none { "reserved" } else { "moved" }, placed)
}

// Only the link that a move would replace isn't in the way of a row's proposal.
fn Model.in_the_way(self, row: Row) -> List<Link> {
  @links.filter(link => {
    not (row.verb == :move and link.name == row.name and link.has_members_of(row))
  })
}

fn Model.proposal_for(self, answer: Answer) -> Link? {
  :blocked(ask, _) = answer else return none
  best_link(@in_the_way(ask.row), ask, @open_paths(ask.row.from, ask.row.to))
}

fn Model.is_lost(self, row: Row, proposal: Link) -> Bool {
  segments = proposal.via + ["{row.from}", "{row.to}"]
  segments.any(segment => is_taken(@in_the_way(row), segment, proposal.tag))
}

// Does what --accept does after a batch, and returns the rows that it accepted. Each of those has
// been granted what's now in `proposals`.
fn Model.accept(
  edit self,
  rows: [Row],
  answers: [Answer],
  edit proposals: List<Link?>,
) -> Set<Int> {
  var accepted = Set<Int>()
  for round in [1, 2] {
    for i, row in rows {
      if accepted.has(i) or proposals[i] is none { continue }
      if not row.via.is_empty() or rows[i + 1..].any(later => later.name == row.name) { continue }
      if round == 2 { proposals[i] = @proposal_for(answers[i]) }
      if proposals[i] is some(link) and not @is_lost(row, link) {
        @links = @links.filter(other => other.name != row.name) + [link]
        accepted.add(i)
      }
    }
  }

  for i, row in rows {
    if not accepted.has(i) and proposals[i] is some(link) and @is_lost(row, link) {
      proposals[i] = @proposal_for(answers[i])
    }
  }

  accepted
}

fn pick<T: Copy>(edit rng: Rng, items: [T]) -> T { items[rng.below(items.size)] }

fn Model.random_port(self, edit rng: Rng, member: Member) -> Port {
  Port { member, switch: rng.below(@switch_count) }
}

// There are few names and tags, so that the rows often meet.
fn Model.random_row(self, edit rng: Rng) -> Row {
  name = "x{rng.below(@name_count)}"
  had = @link_named(name)
  likely = if had is none { Verb.reserve } else { Verb.move }
  verb = if rng.chance(0.7) { likely } else { pick(edit rng, Verb.all) }

  var members = copy Member.all[..]
  rng.shuffle(edit members)
  var from = @random_port(edit rng, members[0])
  var to = @random_port(edit rng, members[if rng.chance(0.95) { 1 } else { 0 }])

  // Most rows for a link keep its members, and many keep its ports.
  if had is some(link) and rng.chance(0.8) {
    from = if rng.chance(0.6) { link.from } else { @random_port(edit rng, link.from.member) }
    to = if rng.chance(0.6) { link.to } else { @random_port(edit rng, link.to.member) }
    if rng.chance(0.5) { swap(edit from, edit to) }
  }

  low = 2 + rng.below(2)
  range: TagRange? = if rng.chance(0.25) {
    none
  } else {
    TagRange { low, high: low + rng.below(2) }
  }

  // A few rows have a path between some other switches.
  start = if rng.chance(0.9) { from.switch } else { rng.below(5) }
  via = if rng.chance(0.3) { rng.choice(@paths[start][to.switch]) else [] } else { [] }
  Row { verb, name, from, to, tags: range, via }
}

// A batch and the trunks that are closed for it, with the report that it should print, and the
// links.csv and plans that it should leave.
pub data Case { closed: List<Text>, batch: Text, report: Text, links: Text, plans: List<Text> }

// Returns batches to run one after another, on a site that starts with no links. With
// `closes_trunks`, a different few trunks are closed for each.
pub fn random_cases(
  mesh: Mesh,
  seed: u64,
  count: Size,
  closes_trunks: Bool = false,
  may_accept: Bool = false,
) -> List<Case> {
  var model = Model.new(mesh), rng = random.new(seed)
  List.filled_by(count, _ => {
    if closes_trunks { model.closed = random_trunks(edit rng, mesh) }
    model.next_case(edit rng, 15, may_accept)
  })
}

// Switches 2, 0, 1 and 3 are in a line, and there are longer ways from 0 to 1, through switch 4.
pub const crowded_mesh: Mesh = [(0, 1), (2, 0), (1, 3), (0, 4), (0, 4), (4, 1), (4, 1)]

// Returns batches to run with --accept, each on a site of its own. Two links from switch 2 to 3
// take the low tags, which ten more then want between switches 0 and 1. So their proposals often
// clash.
pub fn crowded_cases(seed: u64, count: Size) -> List<Case> {
  var model = Model { ..Model.new(crowded_mesh), name_count: 10, switch_count: 2 }
  var rng = random.new(seed)
  (from, to) = (Port { member: :a, switch: 2 }, Port { member: :b, switch: 3 })
  first = ["w1", "w2"].map(name => Row { verb: :reserve, name, from, to, tags: none, via: [] })
  List.filled_by(count, _ => {
    model.links = []
    model.next_case(edit rng, 15, may_accept: true, first: first)
  })
}

fn random_trunks(edit rng: Rng, mesh: Mesh) -> List<Text> {
  List.filled_by(mesh.size, i => "t{i}").filter(_ => rng.chance(0.25))
}

// Draws a batch that starts with the `first` rows, and carries it out.
fn Model.next_case(
  edit self,
  edit rng: Rng,
  size: Size,
  may_accept: Bool,
  first: [Row] = [],
) -> Case {
  var rows = List<Row>(), answers = List<Answer>()
  for i in 0..size {
    row = first.get(i) else @random_row(edit rng)
    answers.push(@run_row(row))
    rows.push(row)
  }

  var proposals = answers.map(answer => @proposal_for(answer))
  accepted = if may_accept { @accept(rows, answers, edit proposals) } else { Set<Int>() }

  var report = "line,link,result,tag,via,trunk,reason,proposed_tag,proposed_via\n"
  for i, answer in answers {
    proposed = proposals[i].map(link => "{link.tag},{link.via.join(" ")}") else ","
    cells = match answer {
      :granted(result, link) => "{result},{link.tag},{link.via.join(" ")},,,,"
      :blocked(_, _) if accepted.has(i) => {
        result = if rows[i].verb == :move { "moved" } else { "reserved" }
        "{result},{proposed},,accepted the proposal,,"
      }
      :blocked(_, why) => "refused,,,{why},{proposed}"
      :closed(trunk) => "refused,,,{trunk},trunk {trunk} is closed,,"
      :rejected(reason) => "refused,,,,{reason},,"
    }

    report.add("{i + 2},{rows[i].name},{cells}\n")
  }

  batch = "action,link,port_a,port_b,tags,via\n" + rows.map(row => row.text()).join("")
  plans = @attached.map(own => @plan_csv(own))
  Case { closed: @closed, batch, report, links: @links_csv(), plans }
}

fn Model.links_csv(self) -> Text { csv_of(@links.sorted_by(link => link.name[..])) }

fn csv_of(links: [Link]) -> Text {
  var text = "link,port_a,port_b,tag,via,tags,member_a,member_b\n"
  for link in links {
    text.add("{link.name},{link.from},{link.to},{link.tag},{link.via.join(" ")},{link.tags},")
    text.add("{link.from.member.title},{link.to.member.title}\n")
  }

  text
}

// A switch joins the two of its own ports and trunks that a link uses, if the link uses any.
fn Model.plan_csv(self, own: [Text]) -> Text {
  var text = "tag,link,from,to\n"
  for link in @links.sorted_by(link => (link.tag, link.name[..])) {
    used = (["{link.from}"] + link.via + ["{link.to}"]).filter(segment => own.has(segment))
    if not used.is_empty() { text.add("{link.tag},{link.name},{used.join(",")}\n") }
  }

  text
}

// Returns the link on the best open path that has one of these tags free.
fn Model.rerouted(self, link: Link, candidates: TagRange) -> Link? {
  others = @links.filter(other => other.name != link.name)
  var free = List<Link>()
  for via in @open_paths(link.from, link.to) {
    segments = via + ["{link.from}", "{link.to}"]
    for tag in candidates.low..=candidates.high {
      if segments.any(segment => is_taken(others, segment, tag)) { continue }
      free.push(Link { ..link, via, tag })
    }
  }

  free.min_by(option => (option.via.size, option.tag))
}

fn Model.on_closed_trunks(self) -> List<Link> {
  @links.filter(link => not @is_open(link.via)).sorted_by(link => link.name.bytes)
}

// Returns whether the round moved any link.
fn Model.drain_round(edit self, may_retag: Bool) -> Bool {
  var has_moved = false
  for link in @on_closed_trunks() {
    var found = @rerouted(link, TagRange { low: Tag(link.tag), high: Tag(link.tag) })
    if found is none and may_retag { found = @rerouted(link, link.tags) }
    moved = found else continue
    @links = @links.filter(other => other.name != link.name) + [moved]
    has_moved = true
  }

  has_moved
}

// Carries out a drain, and returns its report.
fn Model.drain(edit self, may_retag: Bool) -> Text {
  (before, affected) = (copy @links, @on_closed_trunks())
  while @drain_round(may_retag: false) {}
  while may_retag and @drain_round(may_retag: true) {}

  stuck = @on_closed_trunks()
  if not stuck.is_empty() { @links = before }

  var report = "link,result,member_a,member_b,old_tag,tag,old_via,via,reason\n"
  for link in if stuck.is_empty() { affected } else { stuck } {
    now = @link_named(link.name) else panic("a drain keeps every link")
    (result, tag, via, reason) = if stuck.is_empty() {
      (if now.tag == link.tag { "moved" } else { "retagged" }, "{now.tag}", now.via.join(" "), "")
    } else if @open_paths(link.from, link.to).is_empty() {
      ("stuck", "", "", "no open trunks join the two ports' switches")
    } else if may_retag {
      ("stuck", "", "", "no open path has a free tag in its range")
    } else {
      ("stuck", "", "", "no open path has its tag free")
    }

    report.add("{link.name},{result},{link.from.member.title},{link.to.member.title},")
    report.add("{link.tag},{tag},{link.via.join(" ")},{via},{reason}\n")
  }

  report
}

// Their byte order isn't a dictionary's, or that of their numbers.
const link_names: List<Text> = [
  "a",
  "B",
  "b",
  "x9",
  "x10",
  "x",
  "\u{e9}",
  "Z",
  "z",
  "_",
  "7",
  "a b",
]

// Adds a link on any path, however long, unless it would clash. There are few tags, so that the
// links are often in each other's way.
fn Model.add_random_link(edit self, edit rng: Rng, name: Str) {
  members = rng.sample(Member.all, 2)
  (from, to) = (@random_port(edit rng, members[0]), @random_port(edit rng, members[1]))
  via = rng.choice(@paths[from.switch][to.switch]) else return
  (low, size) = (2 + rng.below(3), 1 + rng.below(4))
  tag = low + rng.below(size)
  if (via + ["{from}", "{to}"]).any(segment => is_taken(@links, segment, tag)) { return }
  @links.push(Link { name, from, to, via, tag, tags: TagRange { low, high: low + size - 1 } })
}

// A site's closed trunks and links.csv, with the report that a drain should print, and the
// links.csv and plans that it should leave.
pub data DrainCase {
  closed: List<Text>,
  before: Text,
  report: Text,
  links: Text,
  plans: List<Text>,
}

// Each case is a site of its own.
pub fn random_drains(mesh: Mesh, seed: u64, count: Size, may_retag: Bool) -> List<DrainCase> {
  var model = Model.new(mesh), rng = random.new(seed)
  List.filled_by(count, _ => {
    model.closed = random_trunks(edit rng, mesh)
    model.links = []
    for name in rng.sample(link_names, 3 + rng.below(10)) { model.add_random_link(edit rng, name) }

    before = csv_of(model.links)
    report = model.drain(may_retag)
    plans = model.attached.map(own => model.plan_csv(own))
    DrainCase { closed: model.closed, before, report, links: model.links_csv(), plans }
  })
}
