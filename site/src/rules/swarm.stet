// What each bee knows, and how the swarm makes up its mind. The game's three rules are kept here,
// and other files can change a bee's mind only through these methods.
import ./place { Place, average }
import ./run { Run }
import ./site { Hollow, Site, site_found_at }
import ./vector { Vector }

pub data Sighting { place: Place, danced_for: Site }

// Where a bee stands as a run ends, and how many runs she watches before she flies.
pub data Onlooker { position: Vector, runs_wanted: Int }

// A bee has one mind, and a mind has room for one site, so she can never support two.
pub type Mind = undecided(seen: List<Sighting>) | away(destination: Place) | supporting(site: Site)

// A bee's number is her position in `minds`.
pub type Swarm {
  pub readonly minds: List<Mind>,
  pub readonly quorum: Int,
  pub readonly choice: Site?,
  // The most supporters that any one site has had.
  pub readonly peak: Int,
}
  // A site is chosen exactly when it has a quorum, so no two sites ever have one.
  claim every site in Site.all {
    (@choice == some(site)) == (supporters(@minds, site) == @quorum)
  }
  claim every site in Site.all { supporters(@minds, site) <= @quorum }
  // Whatever the quorum was earlier, no site has had this one before the site that's chosen.
  claim @peak <= @quorum and (@choice is none) == (@peak < @quorum)
  claim every site in Site.all { supporters(@minds, site) <= @peak }
  claim every method {
    @peak == old @peak
      or (@peak > old @peak and any site in Site.all { supporters(@minds, site) == @peak })
  }
  // Once the swarm has chosen, nothing changes.
  claim every method { old @choice is none or identical(self, old self) }
  claim every method { @minds.size == old @minds.size }
  claim every method except [set_quorum] { @quorum == old @quorum }
  // Only watching a run adds to what a bee has seen.
  claim every method except [show] {
    every bee, was in old @minds { learns_nothing(was, @minds[bee]) }
  }
  // Only coming home gives a bee a site to support.
  claim every method except [come_home] {
    every bee, was in old @minds { @minds[bee] is not :supporting(_) or @minds[bee] == was }
  }
  // Only being sent out starts a flight.
  claim every method except [send_out] {
    every bee, was in old @minds { @minds[bee] is not :away(_) or @minds[bee] == was }
  }
  // Only finding nothing or losing interest empties a bee's mind.
  claim every method except [come_home, lose_interest] {
    every bee, was in old @minds { @minds[bee] != :undecided([]) or @minds[bee] == was }
  }
  claim every method {
    every bee, was in old @minds { may_follow(was, @minds[bee]) }
  }

spec fn learns_nothing(was: Mind, now: Mind) -> Bool {
  if now is :undecided(seen) { seen.is_empty() or now == was }
}

// A bee sets out only for the average of what she has seen, and never changes course. She takes up
// a site only on coming home, so she can't go straight from one site to another.
spec fn may_follow(was: Mind, now: Mind) -> Bool {
  match (was, now) {
    (_, :undecided(_)) => true
    (:undecided(seen), :away(destination)) => seen.size > 0 and destination == destination_of(seen)
    (:away(_), :supporting(_)) => true
    else => now == was
  }
}

fn supporters(minds: [Mind], site: Site) -> Int { minds.count(it => it == :supporting(site)) }

pub fn destination_of(seen: [Sighting]) -> Place {
  proved require seen.size > 0

  // It's the true mean of the places that she saw, to within a meter each way.
  claim (result.east * seen.size - seen.sum(it => Int(it.place.east))).abs() < seen.size
  claim (result.north * seen.size - seen.sum(it => Int(it.place.north))).abs() < seen.size

  // She's never sent beyond all of them.
  claim any it in seen { it.place.east <= result.east }
  claim any it in seen { it.place.east >= result.east }
  claim any it in seen { it.place.north <= result.north }
  claim any it in seen { it.place.north >= result.north }

  average(seen.map(it => it.place))
}

// The scouts come first, and each starts out supporting a site that she found by herself.
pub fn Swarm.new(scouts: [Site], others: Size, quorum: Int) -> Swarm {
  require scouts.size < quorum
  claim result.choice is none and result.quorum == quorum
  claim result.minds.size == scouts.size + others
  claim any site in Site.all { supporters(result.minds, site) == result.peak }
  claim every bee, mind in result.minds {
    mind == if bee < scouts.size { :supporting(scouts[bee]) } else { :undecided([]) }
  }

  var minds = scouts.map(site => Mind.supporting(site))
  minds.grow_by(others, :undecided([]))
  peak = Site.all.map(site => supporters(minds, site)).max() else panic("there are no sites")
  Swarm { minds, quorum, choice: none, peak }
}

// A site that has already had this many supporters was the first to reach that number, so the
// debate couldn't go on under it.
pub fn Swarm.may_set_quorum(self, quorum: Int) -> Bool { @choice is none and @peak < quorum }

pub fn Swarm.set_quorum(edit self, quorum: Int) {
  proved require @may_set_quorum(quorum)
  claim identical(self, Swarm { ..old self, quorum })

  @quorum = quorum
}

pub fn Swarm.support(self, site: Site) -> Int {
  claim result == @minds.count(mind => mind == :supporting(site))

  supporters(@minds, site)
}

// Shows a finished run to every undecided bee who wants another and is close enough to watch it,
// and to nobody else.
pub fn Swarm.show(edit self, run: Run, onlookers: [Onlooker]) {
  require onlookers.size == @minds.size
  spec sighting = Sighting { place: run.points_to(), danced_for: run.danced_for }
  claim every bee, was in old @minds {
    if old @choice is none
        and was is :undecided(seen)
        and seen.size < onlookers[bee].runs_wanted
        and run.is_visible_from(onlookers[bee].position) {
      @minds[bee] is :undecided(now) and now == seen + [sighting]
    } else {
      @minds[bee] == was
    }
  }

  if @choice is not none { return }
  place = run.points_to()
  for bee, onlooker in onlookers {
    if edit @minds[bee] is :undecided(seen)
        and seen.size < onlooker.runs_wanted
        and run.is_visible_from(onlooker.position) {
      seen.push(Sighting { place, danced_for: run.danced_for })
    }
  }
}

// Sends a bee to the average of the runs that she has seen, if she has seen any.
pub fn Swarm.send_out(edit self, bee: Size) {
  require bee < @minds.size
  claim if old @choice is none and old @minds[bee] is :undecided(seen) and seen.size > 0 {
    @minds[bee] == :away(destination_of(seen))
  }

  claim every other, was in old @minds { other == bee or @minds[other] == was }

  if @choice is none and @minds[bee] is :undecided(seen) and seen.size > 0 {
    @minds[bee] = :away(destination_of(seen))
  }
}

// A bee comes home supporting whatever she found at her destination. Bees are counted one at a
// time, so there's always a first site to reach the quorum.
pub fn Swarm.come_home(edit self, bee: Size, hollows: [Hollow]) {
  require bee < @minds.size
  claim if old @choice is none and old @minds[bee] is :away(destination) {
    @minds[bee] == match site_found_at(destination, hollows) {
      some(site) => :supporting(site)
      none => :undecided([])
    }
  }

  claim every other, was in old @minds { other == bee or @minds[other] == was }

  if @choice is not none { return }
  :away(destination) = @minds[bee] else return
  if site_found_at(destination, hollows) is some(site) {
    @minds[bee] = :supporting(site)
    tally = supporters(@minds, site)
    @peak = max(@peak, tally)
    if tally == @quorum { @choice = site }
  } else {
    @minds[bee] = :undecided([])
  }
}

// A bee forgets the runs that she has seen, or the site that she supported.
pub fn Swarm.lose_interest(edit self, bee: Size) {
  require bee < @minds.size
  claim if old @choice is none { @minds[bee] == :undecided([]) }
  claim every other, was in old @minds { other == bee or @minds[other] == was }

  if @choice is none { @minds[bee] = :undecided([]) }
}

// Nobody is counted twice: the tallies add up to the number of bees that support anything.
pub proof fn counts_each_bee_once(minds: [Mind]) {
  claim Site.all.sum(site => supporters(minds, site)) == minds.count(it => it is :supporting(_))
}
