// Finds where each link was posted.
import ./events { LinkId, Name, Time }
import ./traces { Trace }

// An event's place: its stretch's position in the trace, and its own in that stretch.
pub data Place { stretch: Size, at: Size }

// `task` is the innermost open one, if its beginning is known.
pub data Post { place: Place, time: Time, task: Name? }

pub type Origin = posted(Post) | missing | ambiguous | posted_later

type Posts = once(Post) | repeatedly

pub type Links { posts: Map<LinkId, Posts> }

pub fn index(trace: Trace) -> Links {
  var posts = Map<LinkId, Posts>()
  for position, stretch in trace.stretches {
    var open = List<Name>()
    for at, event in stretch.events {
      match event.action {
        :begin(name, _) => open.push(name)
        :end => _ = open.pop()
        :post(link) => {
          post = Post {
            place: Place { stretch: position, at },
            time: event.time,
            task: open.last(),
          }

          posts[link] = if posts.has(link) { :repeatedly } else { :once(post) }
        }
        :receive(_) => {}
      }
    }
  }

  Links { posts }
}

// A link that was posted twice isn't matched by its time, since a loss may hide a third post.
pub fn Links.origin(self, link: LinkId, received: Time) -> Origin {
  claim if result is :posted(post) { post.time <= received }

  match @posts.get(link) {
    some(:once(post)) => if post.time <= received { :posted(post) } else { :posted_later }
    some(:repeatedly) => :ambiguous
    none => :missing
  }
}

pub fn Links.is_ambiguous(self, link: LinkId) -> Bool { @posts.get(link) is some(:repeatedly) }
