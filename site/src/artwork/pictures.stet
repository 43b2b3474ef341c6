// The figures' artwork. It's too large to keep in the job, which names each picture by its digest.
import codec
import sha256
import ../desk
import ./png_check { Checked }
import ../rules/figure { Figure }

// A job from an earlier version may have a PNG that would now be refused.
type Loaded = usable(Url, Checked) | unusable

var loaded = Map<Text, Loaded>()

pub live digests = desk.brief.figures.filter_map(figure => figure.artwork?.digest)

// What's in a figure's outline. The sheets and Print's question both go by this.
pub type Showing = drawn(Url) | blank(Url) | absent | unloaded | unusable | misshapen

pub fn showing(figure: Figure) -> Showing {
  artwork = figure.artwork else return :absent
  match @loaded.get(artwork.digest) else return :unloaded {
    :usable(_, checked) if ignores_turn(figure, artwork.digest, checked) => :misshapen
    :usable(url, checked) => if checked.is_blank { :blank(url) } else { :drawn(url) }
    :unusable => :unusable
  }
}

// Earlier versions gave a figure the outline of its picture as that's stored.
fn ignores_turn(figure: Figure, digest: Text, checked: Checked) -> Bool {
  checked.is_turned
    and checked.size.artwork(digest).unstretched_height(figure.width, figure.height) is not none
}

task load_pictures {
  restart on @digests

  for digest in @digests {
    if not @loaded.has(digest) and await load(digest) is some(png) {
      show(digest, png, await try_check(png))
    }
  }
}

pub fn load(digest: Text) -> List<u8>? {
  :found(file) = await Storage.get_file("artwork/{digest}") else return none
  await Files.read_bytes(file)
}

pub fn try_check(png: [u8]) -> Checked? {
  await png_check.check(png) catch _ { none }
}

// Returns the picture's digest, or none if the browser wouldn't store it. One that has failed its
// check is kept too, but never drawn.
pub fn keep(png: List<u8>, checked: Checked?) -> Text? {
  digest = codec.hex(sha256.sha256(png))
  file = Files.from_bytes("{digest}.png", "image/png", png)
  if not await Storage.set_file("artwork/{digest}", file) { return none }
  show(digest, png, checked)
  digest
}

fn show(digest: Str, png: [u8], checked: Checked?) {
  if checked is some(found) {
    url = Url.picture("data:image/png;base64,{codec.base64(png)}") else return
    @loaded[digest] = :usable(url, found)
  } else {
    @loaded[digest] = :unusable
  }
}
