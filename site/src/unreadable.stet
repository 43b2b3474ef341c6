// The saved jobs that couldn't be read, which the illustrator can still take away as text.
import browser
import json
import page
import storage
import ./job { Job }

// If the open job is the sample because the saved one can't be read, that one comes first.
pub var jobs = find_all()

// This tab's own saves only move a text to another key, so they leave the list true.
live other_tabs = storage.watch("job", on.outside_change: @jobs = find_all())

// Both of desk.stet's areas may have some. Before a slot saves over a text that it can't read, it
// sets that aside as "job.unread", "job.unread.2" and so on.
fn find_all() -> List<Text> {
  in_place = [Storage.get(:unsent, "job"), Storage.get(:local, "job")]
  var found = in_place.filter_map(it => it).filter(text => json.try_decode<Job>(text) is none)
  for area in [page.StorageArea.unsent, :local] {
    keys = Storage.keys(area).filter(key => key.starts_with("job.unread"))
    found.append(keys.filter_map(key => Storage.get(area, key)))
  }

  Set.of(found).keys()
}

pub fn download(text: Text) { Files.download(File([text], "Unreadable job.json")) }
