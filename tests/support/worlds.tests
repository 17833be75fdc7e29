// Made-up sources whose truth is known, so that a report can be marked.
import copycat { Claims, Options, Report, analyze }
import random
import ./helpers { wrong_answers }

// One original, and copiers that each repeat it at `copy_rate` and otherwise work alone. In a
// chain, each repeats the one before it.
pub data Clan {
  accuracy: F64 = 0.7,
  copiers: Size = 9,
  copy_rate: F64 = 0.9,
  is_hidden: Bool = false,
  is_chain: Bool = false,
  // Each copier changes one of the last values, so that none of them is exact.
  has_typos: Bool = false,
  // Each page repeats the original on `page_size` subjects, drawn at random.
  pages: Size = 0,
  page_size: Size = 50,
}

pub data Plan {
  subjects: Size = 60,
  // The accuracy of each independent source.
  loners: List<F64> = [0.85, 0.85, 0.85, 0.85],
  clans: List<Clan> = [],
  // The number of values that a subject can have.
  values: Size = 20,
  // The chance that a source mentions a subject.
  coverage: F64 = 1.0,
  // Every source is drawn to the same outdated value for this many of the subjects.
  outdated: Size = 0,
  // The clans also mention this many more subjects, which nobody else does and which aren't marked.
  private: Size = 0,
  // On this many of the subjects, the first independent sources only have these accuracies.
  hard: Size = 0,
  when_hard: List<F64> = [],
  // Whether each hard subject has one wrong value that all of their mistakes give.
  has_decoys: Bool = false,
}

// Independent sources that are all as accurate, against one clan.
pub fn contest(
  loners: Size,
  accuracy: F64,
  clan: Clan,
  subjects: Size = 200,
  values: Size = 20,
) -> Plan {
  Plan { loners: List.filled(loners, accuracy), clans: [clan], subjects, values }
}

pub data World {
  claims: Claims,
  truth: List<Int>,
  // The names of the independent sources, and of each clan's members, in the plan's order.
  loners: List<Text> = [],
  clans: List<List<Text>> = [],
}

pub fn Plan.world(self, seed: Int) -> World {
  var rng = random.new(seed)
  truth = List.filled_by(@subjects + @private, _ => rng.below(@values))
  var world = World { claims: Claims.new(), truth: truth[..@subjects] }
  for number, accuracy in @loners {
    var values = @observe(world.truth, accuracy, edit rng)
    if @when_hard.get(number) is some(lower) {
      for at, value in @observe(truth[..@hard], lower, edit rng) {
        values[at] = if @has_decoys and value != truth[at] { @decoy(truth, at) } else { value }
      }
    }

    world.add_source(values, :loner, @coverage, edit rng)
  }

  for number, clan in @clans {
    world.clans.push([])
    member: Role = :member(number)
    var original = @observe(truth, clan.accuracy, edit rng)
    if not clan.is_hidden { world.add_source(original, member, @coverage, edit rng) }
    for copier in 0..clan.copiers {
      var values = @observe(truth, 0.7, edit rng)
      for at, edit value in values {
        if rng.chance(clan.copy_rate) { value = original[at] }
      }

      if clan.has_typos {
        edit value = values[values.size - 1 - copier]
        value = (value + 1) % @values
      }

      world.add_source(values, member, @coverage, edit rng)
      if clan.is_chain { original = values }
    }

    for _ in 0..clan.pages { world.add_page(original, member, clan.page_size, edit rng) }
  }

  world
}

fn Plan.decoy(self, truth: [Int], at: Size) -> Int {
  (truth[at] + 1 + at % (@values - 1)) % @values
}

fn Plan.observe(self, truth: [Int], accuracy: F64, edit rng: random.Rng) -> List<Int> {
  List.filled_by(truth.size, at => {
    if at < @outdated and rng.chance(0.35) { return @decoy(truth, at) }
    if rng.chance(accuracy) {
      truth[at]
    } else {
      (truth[at] + 1 + rng.below(@values - 1)) % @values
    }
  })
}

pub fn World.sources(self) -> List<Text> { @loners + @clans.flat_map(members => members) }

// A source is independent, or is in the clan that has this number.
type Role = loner | member(Size)

// The name is random, so that its place in the alphabet gives nothing away.
fn World.new_name(edit self, role: Role, edit rng: random.Rng) -> Text {
  name = "{rng.below(1000)}-{@loners.size + @clans.sum(members => members.size)}"
  match role {
    :loner => @loners.push(name)
    :member(clan) => @clans[clan].push(name)
  }

  name
}

fn World.add_page(edit self, values: [Int], role: Role, size: Size, edit rng: random.Rng) {
  name = @new_name(role, edit rng)
  while (@claims.by_source.get(name)?.size else 0) < size {
    subject = rng.below(values.size)
    @claims.add(name, "{subject}", "{values[subject]}")
  }
}

fn World.add_source(edit self, values: [Int], role: Role, coverage: F64, edit rng: random.Rng) {
  name = @new_name(role, edit rng)
  for subject, value in values {
    if rng.chance(coverage) { @claims.correct(name, "{subject}", "{value}") }
  }
}

// How a source can be of no use: it writes each value in a format of its own, or picks any value,
// or picks any but the true one.
pub type Useless = garbled | guessing | wrong

pub fn World.add_useless(edit self, kind: Useless, count: Size, values: Size) {
  var rng = random.new(@sources().size)
  for number in 0..count {
    given = @truth.map(truth => match kind {
      :garbled => values * (number + 1) + truth
      :guessing => rng.below(values)
      :wrong => (truth + 1 + rng.below(values - 1)) % values
    })

    @add_source(given, :loner, 1.0, edit rng)
  }
}

// Confirms the first subjects for which the sources give more than one value.
pub fn World.confirm_disputed(edit self, count: Size) {
  for subject, value in @truth {
    if @claims.confirmed.size == count { return }
    var given = Set<Text>()
    for _, values in @claims.by_source {
      if values.get("{subject}") is some(each) { given.add(each) }
    }

    if given.size > 1 { @claims.confirm("{subject}", "{value}") }
  }
}

// Declares that each clan's copiers copy its first source, which is its original unless that's
// hidden.
pub fn World.declare_copiers(edit self) {
  for sources in @clans {
    for source in sources[1..] { @claims.declare_copier(source, sources[0]) }
  }
}

pub fn World.declare_first_hand(edit self) {
  for source in @loners { @claims.declare_first_hand(source) }
}

// Confirms the first subjects that a report got wrong.
pub fn World.correct_answers(edit self, report: Report, count: Size) {
  var corrected = 0
  for subject, value in @truth {
    if corrected == count { return }
    if report.answer("{subject}")?.value == "{value}" { continue }
    @claims.confirm("{subject}", "{value}")
    corrected += 1
  }
}

// Whether a report puts an independent source in a family.
pub fn World.has_false_accusation(self, report: Report) -> Bool {
  report.families().any(family => family.sources.any(source => @loners.has(source)))
}

pub fn World.right_answers(self, report: Report) -> Int {
  @truth.size - wrong_answers(report, @truth.size, subject => "{@truth[subject]}")
}

// The share of the marked subjects for which a source gives the true value.
pub fn World.record(self, source: Str) -> F64 {
  var right = 0
  for subject, value in @truth {
    if @claims.value(source, "{subject}") == "{value}" { right += 1 }
  }

  F64(right) / F64(@truth.size)
}

// What counting gets for a subject on which the true value ties for the most votes.
// - won: all of it. That's the best that counting could do, and so the stricter test of a report.
// - split: its fair part, which is what counting would really get.
pub type Ties = won | split

// The number of subjects that counting some sources' votes gets right.
pub fn World.right_by_counting(self, sources: [Text], ties: Ties) -> F64 {
  var right = 0.0
  for subject, truth in @truth {
    var votes = Map<Text, Int>()
    for source in sources {
      if @claims.value(source, "{subject}") is some(value) { votes.increment(value) }
    }

    most = votes.values().max()
    leaders = votes.filter((_, count) => count == most)
    if not leaders.has("{truth}") { continue }
    right += match ties {
      :won => 1.0
      :split => 1.0 / F64(leaders.size)
    }
  }

  right
}

// How the reports on many of a plan's worlds did.
pub data Score {
  percent_right: F64,
  // The number of worlds in which an independent source was put in a family.
  false_accusations: Int,
}

// What the user declares, all of it true.
pub type Declaring = nothing | copiers | first_hand | both

pub fn Plan.score(
  self,
  worlds: Size,
  confirmed: Size = 0,
  options: Options = Options {},
  declaring: Declaring = :nothing,
) -> Score {
  var right = 0, false_accusations = 0
  for seed in 0..worlds {
    var world = @world(seed)
    world.confirm_disputed(confirmed)
    if declaring is :copiers | :both { world.declare_copiers() }
    if declaring is :first_hand | :both { world.declare_first_hand() }
    report = analyze(world.claims, options)
    right += world.right_answers(report)
    if world.has_false_accusation(report) { false_accusations += 1 }
  }

  Score { percent_right: 100.0 * F64(right) / F64(worlds * @subjects), false_accusations }
}
