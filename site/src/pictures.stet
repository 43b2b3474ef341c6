// The figures' artwork. It's too large to keep in the job, which names each picture by its digest.
import codec
import sha256
import ./desk

var urls = Map<Text, Url>()

pub live digests = desk.brief.figures.filter_map(figure => figure.artwork?.digest)

pub fn url(digest: Str) -> Url? { @urls.get(digest) }

task load_pictures {
  restart on @digests

  for digest in @digests.filter(it => not @urls.has(it)) {
    if await load(digest) is some(png) { show(digest, png) }
  }
}

pub fn load(digest: Text) -> List<u8>? {
  :found(file) = await Storage.get_file("artwork/{digest}") else return none
  await Files.read_bytes(file)
}

// Returns the picture's digest, or none if the browser wouldn't store it.
pub fn keep(png: List<u8>) -> Text? {
  digest = codec.hex(sha256.sha256(png))
  file = Files.from_bytes("{digest}.png", "image/png", png)
  if not await Storage.set_file("artwork/{digest}", file) { return none }
  show(digest, png)
  digest
}

fn show(digest: Str, png: [u8]) {
  @urls[digest] = Url.picture("data:image/png;base64,{codec.base64(png)}") else return
}
