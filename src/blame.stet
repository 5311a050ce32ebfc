// Decides which provision answers for an amendment that's hidden, because a section around it has
// been replaced or repealed. `Enactment.blame` is the rule.
import ./dates { AsOf, Dates, Day }
import ./effect
import ./later
import ./spells { Spell, Spells }
import ./tree { Address, Parameter, Scope, address_of, version_of }
import ./walk

// The hidden amendments that each of `provisions` answers for. They're all in `parameters`.
pub fn for_act(parameters: [Parameter], provisions: [Address]) -> List<Set<Address>> {
  var enactment = Enactment(parameters, provisions)
  enactment.held = enactment.find_held()
  enactment.share_out()
}

// The same for one amendment, which doesn't answer for what it has `taken_over`.
pub fn for_amendment(
  parameters: [Parameter],
  added: Address,
  take taken_over: Set<Address>,
) -> Set<Address> {
  provisions = [added]
  var enactment = Enactment(parameters, provisions)
  enactment.held = [taken_over]
  var shares = enactment.share_out()
  shares.remove(0)
}

// Whether an amendment starts or was enacted later than a new version of its section.
pub fn is_scheduled(inner: Dates, section: Dates) -> Bool {
  inner.effective > section.effective or inner.enacted > section.enacted
}

// Provisions that were recorded together. Each is known by its position, and `held` has the
// amendments that have gone into it.
type Enactment {
  parameters: [Parameter],
  provisions: [Address],
  paths: Map<List<Text>, AmendedPath>,
  held: List<Set<Address>> = [],
}

// `inside` has the origin of each dated version below the path, in the file's order.
type AmendedPath { provisions: Map<Dates, Size>, inside: List<List<Scope>>, spells: Spells }

fn Enactment.new(parameters: [Parameter], provisions: [Address]) -> Enactment {
  var groups = Map<List<Text>, Map<Dates, Size>>(), paths = Map<List<Text>, AmendedPath>()
  for position, provision in provisions {
    groups.get_or_insert(provision.path, Map())[provision.dates] = position
  }

  for path, group in groups {
    inside = walk.origins(parameters, path, dates.first_day)
    found = if inside.is_empty() {
      Spells.empty()
    } else {
      spells.find(parameters, path, Set.of(group.keys()))
    }

    paths[path] = AmendedPath { provisions: group, inside, spells: found }
  }

  Enactment { parameters, provisions, paths }
}

// The amendments that have gone into each provision, whether now or when it was first recorded.
fn Enactment.find_held(self) -> List<Set<Address>> {
  var held = List.filled(@provisions.size, Set<Address>())
  for path, amended in @paths {
    // They only matter where something is replaced, and they're slow to list in a deep tree.
    if amended.spells.is_empty() { continue }
    for origin in amended.inside {
      section = origin[path.size - 1].version().dates
      provision = amended.provisions.get(section) else continue
      if effect.can_host(section, version_of(origin).dates) {
        held[provision].add(address_of(origin))
      }
    }
  }

  held
}

// One version of an amended path, which has `depth` names, with the spells that hide it.
// `replacers` groups those that replace it by their provisions.
type HiddenSection {
  amended: read AmendedPath,
  depth: Size,
  spells: List<Spell>,
  replacers: Map<Size, List<Spell>>,
}

fn HiddenSection.new(amended: AmendedPath, origin: [Scope]) -> HiddenSection {
  scope = origin[origin.size - 1]
  hiding = amended.spells.hiding(scope)
  replacers =
    hiding.filter(spell => spell.replaces(scope)).group_by(spell => amended.provisions[spell.own])
  HiddenSection { amended, depth: origin.size, spells: hiding, replacers }
}

type Blame = replacers(List<Size>) | last_resort(Size) | nobody

// Who answers for the amendment at `origin`, which is inside `section`.
fn Enactment.blame(self, origin: [Scope], section: HiddenSection) -> Blame {
  // Each provision does, that takes a day from it by replacing that section.
  var replacers = List<Size>()
  for provision, own_spells in section.replacers {
    if @takes_a_day(provision, own_spells, origin, section.depth) { replacers.push(provision) }
  }

  if not replacers.is_empty() { return :replacers(replacers) }

  // A provision only speaks of its own days, so several that overlap may all pass over it. Then it
  // goes to one that would have hidden it alone.
  if @provisions.size > 1 and @last_resort(origin, section) is some(provision) {
    return :last_resort(provision)
  }

  :nobody
}

// Asks about each amendment below each path. One may be written in several places, or be below
// several paths, so a last resort only stands if nobody else answers for it, and comes last.
fn Enactment.share_out(self) -> List<Set<Address>> {
  var shares = List.filled(@provisions.size, Set<Address>()), last_resorts = Map<Address, Size>()
  for path, amended in @paths {
    for origins in amended.inside.chunks_by(origin => origin[path.size - 1].version().span) {
      section = HiddenSection(amended, origins[0][..path.size])
      for origin in origins {
        match @blame(origin, section) {
          :replacers(found) => for provision in found { shares[provision].add(address_of(origin)) }
          :last_resort(provision) => _ = last_resorts.get_or_insert(address_of(origin), provision)
          :nobody => {}
        }
      }
    }
  }

  if last_resorts.is_empty() { return shares }
  var answered = Set<Address>()
  for share in shares { answered.add_all(share) }
  for hidden, provision in last_resorts {
    if not answered.has(hidden) { shares[provision].add(hidden) }
  }

  shares
}

// Whether a provision takes a day from a scheduled or a temporary amendment. In `own_spells`, it
// replaces the section that the first `depth` versions of `origin` lead to.
fn Enactment.takes_a_day(
  self,
  provision: Size,
  own_spells: [Spell],
  origin: [Scope],
  depth: Size,
) -> Bool {
  when = version_of(origin).dates
  is_later = is_scheduled(when, @provisions[provision].dates)
  (is_later or when.is_temporary())
    and own_spells.any(spell => speaks_for(spell, origin[depth - 1], when))
    and not @holds(provision, origin)
    and (is_later or @is_cut_short(origin, depth, own_spells))
}

// If another of an Act's versions replaced the section first, a permanent amendment that had
// started by then is left to that one.
fn speaks_for(spell: Spell, section: Scope, inner: Dates) -> Bool {
  (section.index == spell.other or inner.is_temporary() or inner.effective >= spell.first)
    and spell.meets(inner)
}

// Whether a version has gone into a provision, by itself or inside another amendment.
fn Enactment.holds(self, provision: Size, origin: [Scope]) -> Bool {
  held = @held[provision]
  not held.is_empty() and any size in 1..=origin.size {
    version_of(origin[..size]).dates != dates.undated and held.has(address_of(origin[..size]))
  }
}

// Whether a version would have shown in one of `own_spells`, and doesn't.
fn Enactment.is_cut_short(self, origin: [Scope], depth: Size, own_spells: [Spell]) -> Bool {
  inner = address_of(origin)
  rivals = origin[depth..].flat_map(scope => scope.parameter.versions.map(rival => rival.dates))
  turns = inner.dates.representative_days(rivals)
  for spell in own_spells {
    for day in turns.filter(turn => spell.first < turn <= spell.last) + [spell.first] {
      at = AsOf { day, known: spell.known }
      if not (every index in depth..origin.size {
        would_show(origin, index, at, @paths.get(inner.path[..index + 1]))
      }) {
        continue
      }

      // The new version of the section may repeat it.
      shown = walk.shown_at(@parameters, inner.path, at) else return true
      if not later.is_same_amendment(shown, version_of(origin)) { return true }
    }
  }

  false
}

// Whether one version of an origin is in force. If it's a section on the way, an Act's `rivals` for
// it don't count, since they can't warn of a day on which the section around them is replaced too.
fn would_show(origin: [Scope], index: Size, at: AsOf, rivals: read AmendedPath?) -> Bool {
  scope = origin[index]
  own = scope.version().dates
  is_last = index + 1 == origin.size
  tree.in_force_among(
    scope.parameter.versions,
    at,
    when => is_last
      or when == own
      or not (rivals is some(amended) and amended.provisions.has(when)),
  ) == scope.index
}

// The provision that would have hidden a scheduled amendment alone, on the first day that it's
// hidden. Only that day counts, since whatever starts before a version has started by then.
fn Enactment.last_resort(self, origin: [Scope], section: HiddenSection) -> Size? {
  when = version_of(origin).dates
  spell = try section.spells.first_where(spell => spell.meets(when))
  provision = try @would_hide_alone(origin, max(spell.first, when.effective))

  // If it has gone into one of the new versions, it's the copy there that may be hidden.
  shown = section.amended.provisions[spell.own]
  if @holds(shown, origin) or @holds(provision, origin) { none } else { provision }
}

// The provision that would by itself replace a section around a version on `day`, out of those that
// start or were enacted before that version. The outermost section decides.
fn Enactment.would_hide_alone(self, origin: [Scope], day: Day) -> Size? {
  inner = address_of(origin)
  for depth, scope in origin[..origin.size - 1] {
    amended = @paths.get(inner.path[..depth + 1]) else continue
    var best = scope.version().dates
    for when, _ in amended.provisions {
      if not is_scheduled(inner.dates, when) or not when.covers(day) { continue }
      if when.rank() <= best.rank() { continue }
      if origin[..depth].all(outer => effect.can_host(outer.version().dates, when)) { best = when }
    }

    if best == scope.version().dates { continue }
    if amended.has_ended_anyway(scope, AsOf { day, known: best.enacted }) { return none }
    return amended.provisions[best]
  }

  none
}

// Whether a version has expired or been replaced for good, without the help of the provisions.
fn AmendedPath.has_ended_anyway(self, scope: Scope, at: AsOf) -> Bool {
  own = scope.version().dates
  if own.through is some(last) { return last < at.day }
  scope.parameter.versions.any(
    other => not other.dates.is_temporary()
      and other.dates.applies(at)
      and other.dates.rank() > own.rank()
      and not @provisions.has(other.dates)
  )
}
