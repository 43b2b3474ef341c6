// Attaches a figure's real drawing, or else picks the sketch that stands in for it.
import icons { Icon }
import uploads
import ../artwork/pictures
import ../artwork/png_check
import ../figure_form { FigureForm }
import ../rules/figure { Kind }
import ../rules/geometry { Length, mm }

pub view ArtworkField(edit entry: FigureForm, edit is_reading: Bool) {
  var problem: Text? = none

  action attach(file: File) {
    restart if running

    @is_reading = true
    @problem = await take_in(file)
    @is_reading = false
  }

  // Returns what went wrong, if anything.
  fn take_in(file: File) -> Text? {
    png = await Files.read_bytes(file) else return "That file couldn't be read."
    checked = await png_check.check(png) catch flaw { return "{flaw.reason}" }
    digest =
      await pictures.keep(png, checked) else return "This browser wouldn't store the picture."
    @entry.attach(digest, checked.size)
    none
  }

  <div class="span-all artwork">
    if @entry.artwork is none {
      <label>
        "Stand-in sketch"
        <select value={edit @entry.kind}>
          for kind in Kind.all { <option value={kind.name}>{kind.label}</option> }
        </select>
      </label>
    } else {
      <button type="button" on.click={@entry.artwork = none}>"Detach the artwork"</button>
    }
    <uploads.FileButton
      accept="image/png"
      multiple={false}
      on.files={for file in value { attach(file) }}
    >
      <Icon name={icons.image_plus}/>
      if @is_reading {
        "Reading the PNG…"
      } else if @entry.artwork is none {
        "Attach artwork (PNG)"
      } else {
        "Replace artwork (PNG)"
      }
    </uploads.FileButton>
  </div>
  if @problem is some(problem) {
    <small class="span-all danger" role="alert">{problem}</small>
  }
  if @entry.artwork is not none and @entry.remeasure is some(why) {
    size = why.stated.map(stated => "a size of {stated.text()}") else "no size"
    <small class="span-all warning remeasure" role="status">
      "Enter the lettering again, as measured on this artwork. Its file states {size}, and the old outline was {why.old_outline}."
    </small>
  }
  if @entry.unstretched_height() is some(wanted) and Length.of(wanted) is some(height) {
    <small class="span-all danger">
      "This outline stretches the artwork. "
      <button type="button" class="link" on.click={@entry.height = height}>
        "Make it {mm(height)} mm high"
      </button>
    </small>
  }
}
