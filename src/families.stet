// Groups the sources that are dependent, directly or through others.
part of report

pub data Family {
  // Two or more names, in order.
  sources: List<Text>,
  // Just enough dependent pairs to connect them, which is one fewer than there are sources. Listing
  // every pair would repeat the same claims many times over, and `Report.pair` has the rest.
  links: List<Pair>,
}

// Returns the families, in order of their first source. A source that's in none was not found to
// depend on any other.
pub fn Report.families(self) -> List<Family> {
  claim every family in result {
    every link in family.links { is_link(link, @claims, @options) }
  }

  var groups = UnionFind.new()
  links = @links(edit groups)

  var families = Map<Size, Family>()
  for id, source in @table.sources {
    invariant every _, family in families { family.links.is_empty() }

    edit family = families.get_or_insert(groups.find(id), Family { sources: [], links: [] })
    family.sources.push(source.name)
  }

  for link in links {
    invariant every _, family in families {
      every each in family.links { is_link(each, @claims, @options) }
    }

    root = groups.find(Int(@source_id(link.first)))
    families[root].links.push(link)
  }

  var found = families.values()
  found.retain(family => family.sources.size > 1)
  found
}

// Joins each source to those that it's dependent on, strongest first, and returns the pairs that
// joined two groups.
fn Report.links(self, edit groups: UnionFind) -> List<Pair> {
  claim every link in result { is_link(link, @claims, @options) }

  var comparer = Comparer.new(@table), links = List<Pair>()
  var order = List.filled_by(@table.sources.size, at => SourceId.at(@table.sources, at))
  order.sort_by(id => @estimate.grounds.ranks[id])
  for copier in order {
    for original in @likely_originals(copier, edit comparer) {
      if groups.find(Int(original)) == groups.find(Int(copier)) { continue }
      pair = @pair(@table.sources[original].name, @table.sources[copier].name)
        else panic("an original is another source")

      if pair.verdict == :dependent {
        _ = groups.union(Int(original), Int(copier))
        links.push(pair)
      }
    }
  }

  links
}

// Returns every higher-ranked source that `pair` could call dependent, the likeliest first. This
// only saves time, since listing a pair's claims costs far more than ruling the pair out.
fn Report.likely_originals(self, copier: SourceId, edit comparer: Comparer) -> List<SourceId> {
  proved require comparer.fits(@table)
  claim comparer.fits(@table)

  var shares_a_mistake = Set<SourceId>()
  for pick in @table.sources[copier].picks {
    if @is_mistake(pick) { shares_a_mistake.extend(@table.candidates[pick].voters) }
  }

  var originals = comparer.originals(@table, copier, @estimate.grounds, @options)
  originals.retain(each => {
    each.suspicion.chance >= @options.dependent_at and shares_a_mistake.has(each.source)
  })

  originals.sort_by(each => -each.suspicion.log_odds)
  originals.map(each => each.source)
}

pub spec fn is_link(pair: Pair, claims: Claims, options: Options) -> Bool {
  pair.verdict == :dependent and is_sound(pair, claims, options)
}
