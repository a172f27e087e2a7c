// Turns a dancer's steering into movement, and measures the runs that she really makes.
import ./body { Body, Gait, Steering }
import ./figure { Figure, Flair }
import ./place
import ./run { Run, meters_per_second }
import ./site { Site }
import ./vector { Vector }

pub const waggling = Gait { speed: 104.0, turn_rate: 2.6 }
const circling = Gait { speed: 230.0, turn_rate: 8.0 }

// Anything shorter than this many seconds is a twitch, and nobody takes it for a run.
pub const shortest_run = 0.2
pub const longest_run = F64(place.farthest) / meters_per_second

// A track has a spot for each step of this length.
const stride = 6.0

// A run that's under way. Its figure takes the place of the last one only if it's finished.
data Waggle { figure: Figure, track: List<Vector>, seconds: F64 = 0.0 }

// Why a run was cut off, or couldn't begin.
pub type Hitch = edge_of_map | silence

pub type Dance {
  pub readonly site: Site,
  pub readonly figure: Figure? = none,
  plain_reach: F64,
  waggle: Waggle? = none,
  // After one of these, she has to stop waggling before she can begin another run.
  pub readonly hitch: Hitch? = none,
}
  claim every method { @site == old @site }

// `plain_reach` is how far away she can be watched from when she has no flair.
pub fn Dance.new(site: Site, plain_reach: F64) -> Dance { Dance { site, plain_reach } }

pub fn Dance.is_waggling(self) -> Bool { @waggle is not none }

// The figure of the run that's under way, or else of the last one.
pub fn Dance.current_figure(self) -> Figure? {
  if @waggle is some(waggle) { waggle.figure } else { @figure }
}

pub fn Dance.flair(self) -> Flair { @current_figure()?.flair else 0 }

// The run as it would be if she stopped now.
pub fn Dance.run_so_far(self, body: Body, sun: F64) -> Run? {
  waggle = try @waggle
  line = body.position - waggle.figure.start
  Run {
    danced_for: @site,
    track: waggle.track + [body.position],
    // Until she has taken a step, or if she's pinned to the spot, the way she faces is all there
    // is.
    angle: if line.length() < stride { body.heading } else { line.angle() },
    seconds: waggle.seconds,
    sun,
    reach: @plain_reach * (1.0 + 0.2 * F64(waggle.figure.flair)),
  }
}

// Moves her on by `seconds`, and returns a run if she has just finished one.
pub fn Dance.advance(
  edit self,
  edit body: Body,
  steering: Steering,
  sun: F64,
  seconds: F64,
) -> Run? {
  // A finished run is just what `run_so_far` last said, which is what the patch of light showed.
  claim if result is not none { identical((old self).run_so_far(old body, sun), result) }

  // A run ends when she stops or it reaches the map's edge, and only a twitch goes unreported.
  spec ends_now = old @waggle is some(run)
    and (not steering.is_waggling or run.seconds >= 2.4)
    and not (run.seconds < 0.2)
  claim (result is not none) == ends_now

  // It's over, so it can't be shown a second time.
  claim if result is not none { not @is_waggling() }

  if not steering.is_waggling { @hitch = none }
  if steering.is_waggling and @hitch is none and @waggle is none { @begin_run(body.position) }

  if edit @waggle is some(waggle) {
    if not steering.is_waggling or waggle.seconds >= longest_run {
      if steering.is_waggling { @hitch = :edge_of_map }
      return @finish_run(body, sun)
    }

    body.walk(Steering { ..steering, pace: 1.0 }, waggling, seconds)
    waggle.extend(body.position, seconds)
  } else {
    body.walk(steering, circling, seconds)
    if edit @figure is some(figure) { figure.follow(body.position) }
  }

  none
}

// Moves her on by `seconds` while she's silenced.
pub fn Dance.walk_silently(edit self, edit body: Body, steering: Steering, seconds: F64) {
  @hitch = if steering.is_waggling { :silence } else { none }
  body.walk(steering, circling, seconds)
}

// Drops the run that's under way, so that nobody learns anything from it.
pub fn Dance.abandon_run(edit self) { @waggle = none }

// Drops her figure eight too, and the flair that it had earned.
pub fn Dance.start_afresh(edit self) {
  @abandon_run()
  @figure = none
}

fn Dance.begin_run(edit self, start: Vector) {
  figure = @figure?.continued_from(start) else Figure { start }
  @waggle = Waggle { figure, track: [start] }
}

fn Waggle.extend(edit self, position: Vector, seconds: F64) {
  @seconds += seconds
  if @track.last() is some(last) and last.distance_to(position) >= stride { @track.push(position) }
}

fn Dance.finish_run(edit self, body: Body, sun: F64) -> Run? {
  run = try @run_so_far(body, sun)
  waggle = try @waggle.take()
  if run.seconds < shortest_run { return none }
  @figure = Figure { ..waggle.figure, angle: run.angle }
  run
}
