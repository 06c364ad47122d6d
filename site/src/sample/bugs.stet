// The bugs that are planted in Murmur, a made-up social app.

// Each of a bug's stacks is one of its `tops` followed by one of its `callers`. Earlier ones are
// commoner. `crashes` is how many reports each affected installation sends on average.
pub data Bug {
  story: Text,
  error: Text,
  since: Text,
  installations: Int,
  crashes: F64 = 1.6,
  tops: List<Text>,
  callers: List<Text>,
}

pub const releases: List<Text> = ["4.8", "4.9", "4.10", "4.11", "4.12", "5.0"]

// The percentage of installations that are on each of those releases.
pub const release_shares: List<F64> = [7.0, 9.0, 13.0, 17.0, 24.0, 30.0]

const feed = "Timeline.cellForRow CFRunLoopRun main"
const profile = "Profile.showPosts CFRunLoopRun main"
const search = "Search.showResults CFRunLoopRun main"
const tap = "UIControl.sendAction CFRunLoopRun main"
const worker = "dispatch_worker"
const trap = "abort Log.fatal"

pub const bugs: List<Bug> = [
  Bug {
    story: "A recycled cell talks to a player that has been freed",
    error: "EXC_BAD_ACCESS",
    since: "4.11",
    installations: 410,
    tops: ["objc_msgSend PostCell.configure", "swift_release PostCell.configure"],
    callers: [feed, profile, search],
  },
  Bug {
    story: "A story's timer fires after the story has closed",
    error: "EXC_BAD_ACCESS",
    since: "5.0",
    installations: 300,
    tops: ["objc_msgSend StoryPlayer.advance"],
    callers: ["Timer.fire CFRunLoopRun main", "StoryView.didSwipe {tap}"],
  },
  Bug {
    story: "The typing dots outlive their chat",
    error: "EXC_BAD_ACCESS",
    since: "4.9",
    installations: 190,
    tops: ["objc_msgSend TypingDots.stop", "swift_release TypingDots.stop"],
    callers: ["Chat.didReceive Socket.read {worker}", "Chat.close {tap}"],
  },
  Bug {
    story: "The camera is torn down twice",
    error: "EXC_BAD_ACCESS",
    since: "4.8",
    installations: 120,
    tops: ["objc_msgSend Camera.stop", "swift_release Camera.stop", "abort free Camera.stop"],
    callers: ["Composer.dismiss {tap}", "App.didEnterBackground CFRunLoopRun main"],
  },
  Bug {
    story: "A push opens a tab that hasn't been built",
    error: "EXC_BAD_ACCESS",
    since: "4.12",
    installations: 70,
    tops: ["objc_msgSend Router.open"],
    callers: ["Push.didTap CFRunLoopRun main"],
  },
  // This helper really is at fault. The clue is that all its callers began to crash together.
  Bug {
    story: "Two threads evict the same picture",
    error: "EXC_BAD_ACCESS",
    since: "4.10",
    installations: 360,
    tops: ["ImageCache.evict", "swift_release ImageCache.evict", "abort free ImageCache.evict"],
    callers: [
      "Avatar.load PostCell.configure {feed}",
      "Gallery.prefetch {worker}",
      "StoryPlayer.preload {worker}",
      "Avatar.load Chat.showMessage CFRunLoopRun main",
      "Stickers.load {worker}",
    ],
  },
  // PostCell.configure has two bugs, and only Array.subscript tells them apart.
  Bug {
    story: "A post with no pictures is asked for its first",
    error: "Index out of range",
    since: "4.9",
    installations: 240,
    tops: ["Array.subscript PostCell.configure"],
    callers: [feed, search],
  },
  Bug {
    story: "A poll's winner has been deleted",
    error: "Index out of range",
    since: "4.12",
    installations: 170,
    tops: ["Array.subscript Poll.showWinner"],
    callers: ["PostCell.configure {feed}", "Poll.didVote {tap}"],
  },
  Bug {
    story: "A mention is picked from a stale list",
    error: "Index out of range",
    since: "4.8",
    installations: 90,
    tops: ["Array.subscript Mentions.pick"],
    callers: ["Composer.didType {tap}", "Chat.didType {tap}"],
  },
  Bug {
    story: "A flag emoji is cut in half",
    error: "Invalid string index",
    since: "4.12",
    installations: 210,
    tops: ["Emoji.truncate", "{trap} Emoji.truncate"],
    callers: [
      "PostCell.configure {feed}",
      "Push.makePreview {worker}",
      "Chat.showMessage CFRunLoopRun main",
      "Profile.showBio CFRunLoopRun main",
    ],
  },
  Bug {
    story: "The server sends a kind of post that the app doesn't know",
    error: "DecodingError",
    since: "4.8",
    installations: 200,
    tops: ["{trap} JSON.decode Timeline.refresh"],
    callers: ["Network.didFinish {worker}", "App.backgroundFetch {worker}"],
  },
  Bug {
    story: "A profile has no display name",
    error: "DecodingError",
    since: "4.11",
    installations: 80,
    tops: ["{trap} JSON.decode Profile.load"],
    callers: ["Network.didFinish {worker}"],
  },
  Bug {
    story: "A refresh arrives after signing out",
    error: "Assertion failed",
    since: "5.0",
    installations: 110,
    tops: ["{trap} Timeline.refresh"],
    callers: ["Network.didFinish {worker}"],
  },
  // This one sends the most reports, from very few phones.
  Bug {
    story: "A failed migration crashes at every launch",
    error: "SQLITE_CORRUPT",
    since: "5.0",
    installations: 18,
    crashes: 45.0,
    tops: ["Database.execute Migration.addReactions"],
    callers: ["App.didLaunch main"],
  },
  Bug {
    story: "A draft is saved while the disk is full",
    error: "SQLITE_FULL",
    since: "4.8",
    installations: 130,
    tops: ["Database.execute Drafts.save"],
    callers: ["Composer.didType {tap}", "App.didEnterBackground CFRunLoopRun main"],
  },
  Bug {
    story: "A post that quotes itself is measured forever",
    error: "Stack overflow",
    since: "4.11",
    installations: 60,
    tops: [
      "Quote.measure Quote.measure Quote.measure",
      "swift_release Quote.measure Quote.measure Quote.measure",
    ],
    callers: ["PostCell.configure {feed}"],
  },
  // Nothing of the app's is running here, so every function is a bystander.
  Bug {
    story: "The system ends the app for using too much memory",
    error: "SIGKILL",
    since: "4.8",
    installations: 100,
    tops: ["CFRunLoopRun"],
    callers: ["main"],
  },
]
