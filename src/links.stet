// Finds where each link was posted.
import ./events { Event, LinkId, Name, Time }
import ./traces { Trace }

// An event's place: its stretch's position in the trace, and its own in that stretch.
pub data Place { stretch: Size, at: Size }

// `task` is the innermost open one, if its beginning is known.
pub data Post { place: Place, time: Time, task: Name? }

pub type Origin = posted(Post) | missing | ambiguous | posted_later

type Posts = once(Post) | repeatedly

pub type Links { posts: Map<LinkId, Posts> }

pub spec fn event_at(trace: Trace, place: Place) -> Event? {
  (try trace.stretches.get(place.stretch)).events.get(place.at)
}

pub spec fn link_posted_at(trace: Trace, place: Place) -> LinkId? {
  if (try event_at(trace, place)).action is :post(link) { link } else { none }
}

// The link is posted here, and nowhere else in the trace.
pub spec fn is_only_post(trace: Trace, place: Place, link: LinkId) -> Bool {
  link_posted_at(trace, place) == link
    and every other: Place { link_posted_at(trace, other) != link or other == place }
}

// This says what's known of each link from the posts that come before `end`.
spec fn are_posts_of(posts: Map<LinkId, Posts>, trace: Trace, end: (Int, Int)) -> Bool {
  every link: LinkId {
    match posts.get(link) {
      some(:once(post)) => (Int(post.place.stretch), Int(post.place.at)) < end
        and event_at(trace, post.place) == Event { time: post.time, action: :post(link) }
        and every place: Place {
          place == post.place or not is_post_before(trace, place, link, end)
        }
      some(:repeatedly) => every place: Place { not is_only_post(trace, place, link) }
      none => every place: Place { not is_post_before(trace, place, link, end) }
    }
  }
}

spec fn is_post_before(trace: Trace, place: Place, link: LinkId, end: (Int, Int)) -> Bool {
  (Int(place.stretch), Int(place.at)) < end and link_posted_at(trace, place) == link
}

pub spec fn Links.is_for(self, trace: Trace) -> Bool {
  are_posts_of(@posts, trace, (trace.stretches.size, 0))
}

pub fn index(trace: Trace) -> Links {
  claim result.is_for(trace)

  var posts = Map<LinkId, Posts>()
  for position, stretch in trace.stretches {
    var open = List<Name>()
    for at, event in stretch.events {
      invariant are_posts_of(posts, trace, (position, at))

      match event.action {
        :begin(name, _) => open.push(name)
        :end => _ = open.pop()
        :post(link) => {
          post = Post {
            place: Place { stretch: position, at },
            time: event.time,
            task: open.last(),
          }

          posts[link] = if posts.has(link) { :repeatedly } else { :once(post) }
        }
        :receive(_) => {}
      }
    }
  }

  Links { posts }
}

// A link that was posted twice isn't matched by its time, since a loss may hide a third post.
pub fn Links.origin(self, link: LinkId, received: Time) -> Origin {
  claim if result is :posted(post) { post.time <= received }

  match @posts.get(link) {
    some(:once(post)) => if post.time <= received { :posted(post) } else { :posted_later }
    some(:repeatedly) => :ambiguous
    none => :missing
  }
}

pub fn Links.is_ambiguous(self, link: LinkId) -> Bool { @posts.get(link) is some(:repeatedly) }

// A link's origin is its only post, unless that's later than the receipt, and is never another
// event.
pub proof fn origin_is_only_post(
  posts: Links,
  trace: Trace,
  place: Place,
  link: LinkId,
  received: Time,
) {
  require posts.is_for(trace)
  claim (posts.origin(link, received) is :posted(post) and post.place == place)
    == (is_only_post(trace, place, link)
      and event_at(trace, place) is some(event)
      and event.time <= received)
  claim if is_only_post(trace, place, link) { not posts.is_ambiguous(link) }
}
