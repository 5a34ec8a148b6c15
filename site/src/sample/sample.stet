// The made-up show that a first visit opens on. Every artist and song in it is invented.
import ../rules/libraries { Library }
import ../rules/sheets
import ../rules/shows { Show }
import ../rules/slots { Announcement, Play }
import ../rules/times { Time, day }
import ../rules/tracks { Track }

const records: [u8] = embed "records.csv"

// The sample is on a day long ago, so that none of it can count against a real show.
fn at(time: Str) -> Time { day + (times.read_length(time) else panic("that's no time")) }

pub fn now() -> Time { at("21:41:30") }

pub fn tracks() -> List<Track> {
  sheet = sheets.read_sheet(records.utf8_lossy()) catch _ {
    panic("the sample's records can't be read")
  }

  sheet.tracks
}

pub fn library() -> Library {
  var shelf = Library()
  _ = shelf.add_new(tracks())
  shelf
}

const schedule: List<(Text, Text)> = [
  ("20:52:10", "Harbour Lights"),
  ("20:56:15", "Tin Roof Choir"),
  ("21:03:00", "Neon Orchard"),
  ("21:07:27", "Paper Lanterns"),
  ("21:10:48", "Kettle Logic"),
  ("21:13:45", "Low Tide Disco"),
  ("21:18:11", "Cold Chips"),
  ("21:22:00", "Slow Satellite"),
  ("21:26:12", "Marigold"),
  ("21:30:45", "Library Fines"),
  ("21:33:54", "Fog Machine"),
  ("21:38:56", "Window Seat"),
  ("21:42:50", "Sodium Light"),
  ("21:46:58", "Pocket Money"),
  ("21:49:49", "Northbound"),
  ("21:54:20", "Small Hours"),
  ("22:03:00", "Satsuma"),
  ("22:06:26", "Last Orders"),
  ("22:09:28", "Night Swimming Club"),
  ("22:13:43", "Static Bloom"),
  ("22:18:23", "Rent Day"),
  ("22:21:40", "Porch Light"),
  ("22:30:45", "Long Way Round"),
  ("22:36:57", "Apricot Sky"),
  ("22:40:41", "Goodnight, Car Park"),
]

spec fn is_from(shelf: Library, track: Track) -> Bool {
  any shelved in shelf.tracks { track == Track { ..shelved, seconds: track.seconds } }
}

// The library has to have the sample's tracks, and any correction that it has made to them counts.
// They keep their own lengths, so that they fit.
pub fn show(shelf: Library) -> Show {
  claim every play in result.plays { is_from(shelf, play.track) }

  announcements = [
    Announcement { name: "News", start: at("21:00:00"), seconds: 180, is_news: true },
    Announcement { name: "Campus notices", start: at("21:30:00"), seconds: 45 },
    Announcement { name: "News", start: at("22:00:00"), seconds: 180, is_news: true },
    Announcement { name: "Campus notices", start: at("22:30:00"), seconds: 45 },
  ]

  originals = tracks()
  var plays = List<Play>()
  for id, (start, title) in schedule {
    invariant every play in plays { is_from(shelf, play.track) }

    track = originals.first_where(it => it.title.written == title) else panic("no such track")
    shelved = shelf.twin_of(track) else panic("the library lacks a track of the sample's")
    plays.push(Play { id, track: Track { ..shelved, seconds: track.seconds }, start: at(start) })
  }

  empty = Show.of("The Night Bus", at("21:00:00"), at("23:00:00"), announcements)
    else panic("the sample's announcements overlap")
  full = empty.with_plays(plays) catch _ { panic("the sample overruns") }
  prove every i, play in full.plays { play.track == plays[i].track }
  full
}

pub data Call { listener: Text, title: Text, says: Text }

// Each of these gets a different kind of answer.
pub const calls: List<Call> = [
  Call {
    listener: "Priya",
    title: "Afterglow Avenue",
    says: "“Afterglow Avenue, please. It's our flat's song.”",
  },
  Call { listener: "Callum", title: "Bad Influence", says: "“Bad Influence! The proper version.”" },
  Call {
    listener: "Noor",
    title: "Borrowed Bicycle",
    says: "“Could I have Borrowed Bicycle while I revise?”",
  },
  Call {
    listener: "Jonah",
    title: "Neon Orchard",
    says: "“I've just tuned in. Any chance of Neon Orchard?”",
  },
]
